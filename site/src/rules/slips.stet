// The search for ordinary slips that would explain a gap. It only reads the tally.
import ./building { Building, main_label }
import ./meter { Digit, Meter, Reading, Register, max_behind, reading_of, spelled_by }
import ./suspicion {
  blames_only_suspects, covers_misreadings, covers_exchange, covers_read_twice, is_digit_slip,
  hand_slip_is_near, is_hand_slip, is_misreading, is_within_half_a_turn, lists_alone, shift_of,
  would_close,
}
import ./tally { Tally, Totals, allowed_in, correction_moves_gap, gap_in, gap_shift, has_estimate }

// A rarer slip has to make a home's use more usual before it ranks as high as a common one. The
// rarity is in the same unit as `oddness`.
pub table Slip        | rarity: Int | title: Str {
  swapped_digits      | 10          | "Two digits swapped"
  hand_off_by_one     | 10          | "A dial hand read one off"
  neighbors_swapped   | 10          | "Neighbors’ meters confused"
  neighbor_read_twice | 10          | "The neighbor’s meter read twice"
  wrong_digit         | 40          | "One digit misread"
  hand_misplaced      | 40          | "A dial hand misplaced"
}

// A guess that a meter which was entered as one reading really shows another.
pub data Guess { meter: Meter, slip: Slip, entered: Reading, likely: Reading }

// Guesses that stand or fall together.
pub data Explanation { guesses: List<Guess> }

// Returns the slips that would bring the gap within the tolerance, the likeliest first. Two at once
// are only tried when no plausible one will do. Long shots come last, but are never dropped, since
// a home that was really away or had guests can be misread as an ordinary one.
pub fn explain(building: Building, tally: Tally) -> List<Explanation> {
  claim every found in result { found.totals_if_right(building, tally).is_within_tolerance() }
  claim every found in result { blames_only_suspects(building, tally, found) }

  // It misses no single slip that would close the gap, however unusual the true use.
  claim covers_misreadings(building, tally, result)
  claim every i in 1..building.homes.size { covers_exchange(building, tally, i, result) }
  claim every i in 1..building.homes.size { covers_read_twice(building, tally, i, result) }

  candidates = single_slips(building, tally)
  totals = tally.totals(building)
  singles = candidates.filter(one => closes_gap(totals, one.shift()))
  prove every one in candidates {
    if would_close(building, tally, one.guesses) { singles.has(one) }
  }

  closing = if singles.all(one => one.is_long_shot()) {
    singles + double_slips(candidates, totals)
  } else {
    singles
  }

  closing.sorted_by(found => (found.is_long_shot(), found.guesses.sum(guess => guess.cost())))
}

// Whether it would leave some meter's use unusual, and no nearer to the usual than it was.
pub fn Explanation.is_long_shot(self) -> Bool { @guesses.any(guess => not guess.is_plausible()) }

pub fn Explanation.totals_if_right(self, building: Building, tally: Tally) -> Totals {
  claim if blames_only_suspects(building, tally, self) {
    result.gap.tenths == gap_in(building, tally) + shift_of(@guesses)
      and result.tolerance.tenths == allowed_in(building, tally)
      and result.gap.is_estimated == has_estimate(building, tally)
  }

  var imagined = copy tally
  spec is_fair = blames_only_suspects(building, tally, self)
  for i, guess in @guesses {
    invariant if is_fair {
      gap_in(building, imagined) == gap_in(building, tally) + shift_of(@guesses[..i])
        and allowed_in(building, imagined) == allowed_in(building, tally)
        and has_estimate(building, imagined) == has_estimate(building, tally)
        and every j in i..@guesses.size {
          imagined.taken(@guesses[j].meter)?.reading == @guesses[j].entered
        }
    }

    spec before = imagined
    imagined.record(guess.meter, guess.likely)
    proof if is_fair {
      correction_moves_gap(building, before, imagined, guess.meter, guess.entered, guess.likely)
    }
  }

  imagined.totals(building)
}

// How far the gap would move. Thirty homes have too many pairs of slips to total each afresh.
fn Explanation.shift(self) -> Int {
  claim result == shift_of(@guesses)

  @guesses.sum(guess => {
    more = guess.meter.total_water(guess.likely) - guess.meter.total_water(guess.entered)
    if guess.meter.label == main_label { more } else { -more }
  })
}

fn closes_gap(totals: Totals, shift: Int) -> Bool {
  (totals.gap.tenths + shift).abs() <= totals.tolerance.tenths
}

fn single_slips(building: Building, tally: Tally) -> List<Explanation> {
  claim every one in result {
    blames_only_suspects(building, tally, one) and one.guesses.size <= 2
  }

  claim covers_misreadings(building, tally, result)
  claim every i in 1..building.homes.size { covers_exchange(building, tally, i, result) }
  claim every i in 1..building.homes.size { covers_read_twice(building, tally, i, result) }

  var found = building.meters().flat_map(meter => digit_slips(meter, tally))
  prove every real: Guess {
    if building.owns(real.meter)
        and unconfirmed_reading(real.meter, tally) == real.entered
        and is_misreading(real.meter.register, real.entered, real.likely) {
      lists_alone(found, real)
    }
  } by {
    prove building.meters().has(real.meter)
    prove lists_alone(digit_slips(real.meter, tally), real)
  }

  totals = tally.totals(building)
  for i in 1..building.homes.size {
    // Adding the neighbors' slips loses none that were found before.
    invariant covers_misreadings(building, tally, found)
    invariant every done in 1..i { covers_exchange(building, tally, done, found) }
    invariant every done in 1..i { covers_read_twice(building, tally, done, found) }
    invariant every one in found {
      blames_only_suspects(building, tally, one) and one.guesses.size <= 2
    }

    found.append(neighbor_slips(building, tally, i, totals))
  }

  found
}

// Some two slips can explain nearly any gap, even a real leak. So both have to be at meters whose
// readings look wrong by themselves.
fn double_slips(singles: [Explanation], totals: Totals) -> List<Explanation> {
  claim every two in result { joins_two_of(singles, two) }
  claim every two in result { leaves_allowed_gap(totals, two) }

  strong = singles.filter(one => one.guesses.all(guess => guess.makes_ordinary()))
  shifts = strong.map(one => one.shift())
  var pairs = List<Explanation>()
  for i, first in strong {
    invariant every two in pairs { joins_two_of(singles, two) }
    invariant every two in pairs { leaves_allowed_gap(totals, two) }

    for j in i + 1..strong.size {
      if not closes_gap(totals, shifts[i] + shifts[j]) { continue }
      second = strong[j]
      overlaps = first.guesses.any(a => second.guesses.any(b => a.meter.label == b.meter.label))
      if not overlaps {
        pairs.push(Explanation { guesses: first.guesses + second.guesses })
      }
    }
  }

  pairs
}

spec fn leaves_allowed_gap(totals: Totals, found: Explanation) -> Bool {
  (totals.gap.tenths + shift_of(found.guesses)).abs() <= totals.tolerance.tenths
}

spec fn joins_two_of(singles: [Explanation], two: Explanation) -> Bool {
  any first in singles {
    any second in singles {
      two.guesses == first.guesses + second.guesses and every a in first.guesses {
        every b in second.guesses { a.meter.label != b.meter.label }
      }
    }
  }
}

// Estimates and confirmed readings are above suspicion.
pub fn unconfirmed_reading(meter: Meter, tally: Tally) -> Reading? {
  taken = try tally.taken(meter)
  if taken.is_confirmed { none } else { taken.reading }
}

fn digit_slips(meter: Meter, tally: Tally) -> List<Explanation> {
  claim every one in result {
    one.guesses is [guess]
      and guess.meter == meter
      and unconfirmed_reading(meter, tally) == guess.entered
  }

  claim every guess: Guess {
    if guess.meter == meter
        and unconfirmed_reading(meter, tally) == guess.entered
        and is_misreading(meter.register, guess.entered, guess.likely) {
      lists_alone(result, guess)
    }
  }

  entered = unconfirmed_reading(meter, tally) else return []
  misreadings(meter.register, entered).map(((slip, likely)) => {
    Explanation { guesses: [Guess { meter, slip, entered, likely }] }
  })
}

// Every reading that one slip of the eye or the thumb would turn into `entered`.
fn misreadings(register: Register, entered: Reading) -> List<(Slip, Reading)> {
  claim every shown: Reading {
    if is_misreading(register, entered, shown) { offers(result, shown) }
  }

  typed = mistypings(register, entered)
  if register != :dials { return typed }

  prove every shown: Reading {
    if is_hand_slip(entered, shown) {
      any unit in [1000, 100, 10, 1] { is_within_half_a_turn(entered, shown, unit) }
    }
  } by {
    hand_slip_is_near(entered, shown)
  }

  dialed = [1000, 100, 10, 1].flat_map(unit => misdialings(entered, unit))
  typed + dialed.filter(one => typed.all(other => other.1 != one.1))
}

// The slips of the hand whose numbers are each worth `unit`. The hands are geared, so one that's
// put on the far side of zero changes the digit to its left too.
fn misdialings(entered: Reading, unit: Int) -> List<(Slip, Reading)> {
  claim every shown in 0..Register.dials.capacity {
    if entered < Register.dials.capacity
        and shown != entered
        and is_within_half_a_turn(entered, shown, unit) {
      offers(result, shown)
    }
  }

  [-5, -4, -3, -2, -1, 1, 2, 3, 4].map(numbers => {
    slip: Slip = if numbers.abs() == 1 { :hand_off_by_one } else { :hand_misplaced }
    (slip, Reading((entered + numbers * unit).floor_mod(Register.dials.capacity)))
  })
}

fn mistypings(register: Register, entered: Reading) -> List<(Slip, Reading)> {
  claim every shown: Reading {
    if is_digit_slip(register, entered, shown) { offers(result, shown) }
  }

  digits = register.digits(entered)
  var found = List<(Slip, Reading)>()
  for place, digit in digits {
    invariant every done in 0..place {
      offers_swap(found, digits, done) and offers_digits(found, digits, done, 10)
    }

    if place > 0 and digits[place - 1] != digit {
      var swapped = copy digits
      swapped.swap(place - 1, place)
      found.push((:swapped_digits, reading_of(swapped)))
    }

    for other in 0..10 {
      // The earlier places are done, and so is this one's swap.
      invariant every done in 0..place { offers_digits(found, digits, done, 10) }
      invariant every done in 0..=place { offers_swap(found, digits, done) }

      // So are its digits below `other`.
      invariant offers_digits(found, digits, place, other)

      if other == digit { continue }
      var changed = copy digits
      changed[place] = other
      is_next_on_dial = register == :dials and (other - digit).abs() is 1 | 9
      found.push(
        (if is_next_on_dial { :hand_off_by_one } else { :wrong_digit }, reading_of(changed))
      )
    }
  }

  found
}

spec fn offers(found: [(Slip, Reading)], shown: Int) -> Bool {
  any one in found { one.1 == shown }
}

spec fn offers_swap(found: [(Slip, Reading)], typed: [Digit], place: Int) -> Bool {
  if 0 < place < typed.size and typed[place - 1] != typed[place] {
    offers(
      found,
      spelled_by(typed.with_item_at(place - 1, typed[place]).with_item_at(place, typed[place - 1])),
    )
  } else {
    true
  }
}

spec fn offers_digits(found: [(Slip, Reading)], typed: [Digit], place: Int, below: Int) -> Bool {
  every other: Digit {
    if 0 <= place < typed.size and other < below and other != typed[place] {
      offers(found, spelled_by(typed.with_item_at(place, other)))
    }
  }
}

// The ways to have confused the home at `i` with the one before it.
fn neighbor_slips(building: Building, tally: Tally, i: Int, totals: Totals) -> List<Explanation> {
  proved require 1 <= i < building.homes.size and totals.gap.tenths == gap_in(building, tally)
  proved require totals.tolerance.tenths == allowed_in(building, tally)
  claim every one in result {
    blames_only_suspects(building, tally, one) and one.guesses.size <= 2
  }

  claim covers_exchange(building, tally, i, result)
  claim covers_read_twice(building, tally, i, result)

  (left, right) = (building.homes[i - 1], building.homes[i])
  if left.register != right.register { return [] }
  on_left = unconfirmed_reading(left, tally)
  on_right = unconfirmed_reading(right, tally)
  if tally.taken(left)?.reading == tally.taken(right)?.reading {
    return [left, right].filter_map(meter => read_twice(meter, tally, totals))
  }

  (some(a), some(b)) = (on_left, on_right) else return []
  guesses: List<Guess> = [
    Guess { meter: left, slip: :neighbors_swapped, entered: a, likely: b },
    Guess { meter: right, slip: :neighbors_swapped, entered: b, likely: a },
  ]
  [Explanation { guesses }]
}

// This meter was never looked at, so the guess is whatever reading would take up the most of the
// gap. It only goes behind its last reading if stopping there would leave the gap too wide.
fn read_twice(meter: Meter, tally: Tally, totals: Totals) -> Explanation? {
  claim (result is none) == (unconfirmed_reading(meter, tally) is none)
  claim if result is some(found) {
    found.guesses is [guess]
      and guess.meter == meter
      and unconfirmed_reading(meter, tally) == guess.entered
      and every shown: Reading {
        left = (totals.gap.tenths + meter.use_at(guess.entered) - meter.use_at(guess.likely)).abs()
        left <= (totals.gap.tenths + meter.use_at(guess.entered) - meter.use_at(shown)).abs()
          or (meter.is_behind_at(shown) and left <= totals.tolerance.tenths)
      }
  }

  entered = try unconfirmed_reading(meter, tally)
  capacity = meter.register.capacity
  wanted = meter.present_meter_water(entered) + totals.gap.tenths
  least = if wanted >= -totals.tolerance.tenths { 0 } else { -max_behind }
  likely = (meter.start + wanted.clamp(least, capacity - max_behind - 1)).floor_mod(capacity)
  Explanation { guesses: [Guess { meter, slip: :neighbor_read_twice, entered, likely }] }
}

// How far the use is from the usual, as a percentage of that.
fn oddness(meter: Meter, reading: Reading) -> Int {
  100 * (meter.use_at(reading) - meter.usual_use()).abs() / max(meter.usual_use(), 1)
}

fn Guess.is_plausible(self) -> Bool {
  @meter.is_ordinary_at(@likely) or oddness(@meter, @likely) < oddness(@meter, @entered)
}

fn Guess.makes_ordinary(self) -> Bool {
  @meter.is_ordinary_at(@likely) and not @meter.is_ordinary_at(@entered)
}

fn Guess.cost(self) -> Int {
  @slip.rarity + oddness(@meter, @likely) - oddness(@meter, @entered)
}
