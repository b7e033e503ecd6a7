// What the search has to find, and whom it may blame. None of this runs: it's what the claims in
// slips.stet are written in, and it's kept apart so that it won't share the search's mistakes.
import ./building { Building }
import ./dials { Hand }
import ./meter { Digit, Meter, Reading, Register }
import ./slips { Explanation, Guess }
import ./tally { Tally, allowed_in, gap_in, gap_shift }

// A suspect is one of the building's meters that has a reading, which no second look has confirmed.
spec fn is_suspect(building: Building, tally: Tally, meter: Meter, entered: Reading) -> Bool {
  building.owns(meter) and tally.taken(meter)?.reading == entered and not tally.is_confirmed(meter)
}

pub spec fn blames_only_suspects(building: Building, tally: Tally, found: Explanation) -> Bool {
  1 <= found.guesses.size <= 4 and every i, guess in found.guesses {
    is_suspect(building, tally, guess.meter, guess.entered)
      and every j in 0..i { found.guesses[j].meter.label != guess.meter.label }
  }
}

pub spec fn shift_of(guesses: [Guess]) -> Int {
  claim if guesses is [a] { result == gap_shift(a.meter, a.entered, a.likely) }
  claim if guesses is [a, b] {
    result == gap_shift(a.meter, a.entered, a.likely) + gap_shift(b.meter, b.entered, b.likely)
  }

  guesses.sum(guess => gap_shift(guess.meter, guess.entered, guess.likely))
}

pub spec fn would_close(building: Building, tally: Tally, guesses: [Guess]) -> Bool {
  (gap_in(building, tally) + shift_of(guesses)).abs() <= allowed_in(building, tally)
}

pub spec fn covers_misreadings(building: Building, tally: Tally, listed: [Explanation]) -> Bool {
  every real: Guess {
    if is_suspect(building, tally, real.meter, real.entered)
        and is_misreading(real.meter.register, real.entered, real.likely)
        and would_close(building, tally, [real]) {
      lists_alone(listed, real)
    }
  }
}

pub spec fn covers_exchange(
  building: Building,
  tally: Tally,
  i: Int,
  listed: [Explanation],
) -> Bool {
  every left: Guess {
    every right: Guess {
      if is_exchange(building, tally, i, left, right)
          and would_close(building, tally, [left, right]) {
        lists_pair(listed, left, right)
      }
    }
  }
}

// Nobody has looked at the meter, so any guess that closes the gap will do.
pub spec fn covers_read_twice(
  building: Building,
  tally: Tally,
  i: Int,
  listed: [Explanation],
) -> Bool {
  every real: Guess {
    if is_read_twice(building, tally, i, real) and would_close(building, tally, [real]) {
      any one in listed {
        blames_alone(one, real.meter) and would_close(building, tally, one.guesses)
      }
    }
  }
}

// The register shows `shown`, and she made one slip on the keypad or on the dials.
pub spec fn is_misreading(register: Register, entered: Reading, shown: Reading) -> Bool {
  is_digit_slip(register, entered, shown) or (register == :dials and is_hand_slip(entered, shown))
}

// She set three hands rightly, and left the other anywhere that gives a wrong reading.
pub spec fn is_hand_slip(entered: Reading, shown: Reading) -> Bool {
  shown < Register.dials.capacity and shown != entered and any place in 0..4 {
    any hand: Hand { dials.read(with_hand_at(shown, place, hand)) == entered }
  }
}

spec fn with_hand_at(shown: Reading, place: Int, hand: Hand) -> dials.Hands {
  require 0 <= place < 4

  var hands = dials.hands_at(shown)
  hands[place] = hand
  hands
}

// She got one digit wrong, or swapped two that are side by side.
pub spec fn is_digit_slip(register: Register, entered: Reading, shown: Reading) -> Bool {
  (typed, real) = (register.digits(entered), register.digits(shown))
  shown < register.capacity and any place in 0..typed.size { slips_at(typed, real, place) }
}

spec fn slips_at(typed: [Digit], real: [Digit], place: Int) -> Bool {
  require 0 <= place < typed.size and real.size == typed.size

  if real[place] == typed[place] { return false }
  if real == typed.with_item_at(place, real[place]) { return true }
  place > 0
    and real == typed.with_item_at(place - 1, typed[place]).with_item_at(place, typed[place - 1])
}

// They may give the slip different names.
spec fn agree(a: Guess, b: Guess) -> Bool {
  a.meter == b.meter and a.entered == b.entered and a.likely == b.likely
}

pub spec fn lists_alone(explanations: [Explanation], guess: Guess) -> Bool {
  any found in explanations { found.guesses is [only] and agree(only, guess) }
}

// The home at `i` and the one before it have the same kind of register, and so can be confused.
spec fn are_lookalikes(building: Building, i: Int) -> Bool {
  1 <= i < building.homes.size and building.homes[i - 1].register == building.homes[i].register
}

// Each of those two shows what was entered for the other.
spec fn is_exchange(building: Building, tally: Tally, i: Int, left: Guess, right: Guess) -> Bool {
  are_lookalikes(building, i)
    and left.meter == building.homes[i - 1]
    and right.meter == building.homes[i]
    and is_suspect(building, tally, left.meter, left.entered)
    and is_suspect(building, tally, right.meter, right.entered)
    and left.entered != right.entered
    and left.likely == right.entered
    and right.likely == left.entered
}

// Those two were given the same reading, so one of them could really show anything.
spec fn is_read_twice(building: Building, tally: Tally, i: Int, guess: Guess) -> Bool {
  if not are_lookalikes(building, i) { return false }
  (left, right) = (building.homes[i - 1], building.homes[i])
  (guess.meter == left or guess.meter == right)
    and tally.taken(left)?.reading == tally.taken(right)?.reading
    and is_suspect(building, tally, guess.meter, guess.entered)
    and guess.likely < guess.meter.register.capacity
}

spec fn lists_pair(explanations: [Explanation], left: Guess, right: Guess) -> Bool {
  any found in explanations {
    found.guesses is [a, b] and agree(a, left) and agree(b, right)
  }
}

spec fn blames_alone(found: Explanation, meter: Meter) -> Bool {
  found.guesses is [only] and only.meter == meter
}

// One hand puts a reading out by at most half a turn of its own dial.
pub proof fn hand_slip_is_near(entered: Reading, shown: Reading) {
  require is_hand_slip(entered, shown)
  claim any unit in [1000, 100, 10, 1] { is_within_half_a_turn(entered, shown, unit) }

  (a, b, c, d) = (shown / 1000, shown / 100 % 10, shown / 10 % 10, shown % 10)
  prove shown == 1000 * a + 100 * b + 10 * c + d
  prove dials.hands_at(shown) == [10 * a + b, 10 * b + c, 10 * c + d, 10 * d]
  prove every hand: Hand { is_near_on_each_dial(a, b, c, d, hand) } by {
    hand_is_near(a, b, c, d, hand)
  }
}

// The same for a reading's four digits, which spares the prover the divisions.
proof fn hand_is_near(a: Digit, b: Digit, c: Digit, d: Digit, hand: Hand) {
  claim is_near_on_each_dial(a, b, c, d, hand)
}

spec fn is_near_on_each_dial(a: Digit, b: Digit, c: Digit, d: Digit, hand: Hand) -> Bool {
  shown = 1000 * a + 100 * b + 10 * c + d
  (hundreds, tens, ones, tenths) = (10 * a + b, 10 * b + c, 10 * c + d, 10 * d)
  is_within_half_a_turn(dials.read([hand, tens, ones, tenths]), shown, 1000)
    and is_within_half_a_turn(dials.read([hundreds, hand, ones, tenths]), shown, 100)
    and is_within_half_a_turn(dials.read([hundreds, tens, hand, tenths]), shown, 10)
    and is_within_half_a_turn(dials.read([hundreds, tens, ones, hand]), shown, 1)
}

pub spec fn is_within_half_a_turn(entered: Reading, shown: Reading, unit: Int) -> Bool {
  any numbers in [-5, -4, -3, -2, -1, 0, 1, 2, 3, 4] {
    entered + numbers * unit - shown is -10_000 | 0 | 10_000
  }
}
