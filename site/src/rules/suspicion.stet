// What the search has to find, and whom it may blame. None of this runs: it's what the claims in
// slips.stet are written in, and it's kept apart so that it can't come to share their mistakes.
import ./building { Building }
import ./meter { Digit, Meter, Reading, Register }
import ./slips { Explanation, Guess }
import ./tally { Tally, allowed_in, gap_in, gap_shift }

// A suspect is one of the building's meters that has a reading, which no second look has confirmed.
pub spec fn is_suspect(building: Building, tally: Tally, meter: Meter, entered: Reading) -> Bool {
  building.meters().has(meter)
    and tally.taken(meter)?.reading == entered
    and not tally.is_confirmed(meter)
}

pub spec fn blames_only_suspects(building: Building, tally: Tally, found: Explanation) -> Bool {
  1 <= found.guesses.size <= 4 and every i, guess in found.guesses {
    is_suspect(building, tally, guess.meter, guess.entered)
      and every j in 0..i { found.guesses[j].meter.label != guess.meter.label }
  }
}

pub spec fn shift_of(guesses: [Guess]) -> Int {
  guesses.sum(guess => gap_shift(guess.meter, guess.entered, guess.likely))
}

pub spec fn would_close(building: Building, tally: Tally, guesses: [Guess]) -> Bool {
  (gap_in(building, tally) + shift_of(guesses)).abs() <= allowed_in(building, tally)
}

// The register shows `shown`, and she got one digit wrong, or swapped two that are side by side.
pub spec fn is_digit_slip(register: Register, entered: Reading, shown: Reading) -> Bool {
  (typed, real) = (register.digits(entered), register.digits(shown))
  shown < register.capacity and any place in 0..typed.size { slips_at(typed, real, place) }
}

spec fn slips_at(typed: [Digit], real: [Digit], place: Int) -> Bool {
  require 0 <= place < typed.size and real.size == typed.size

  if real[place] == typed[place] { return false }
  if real == typed.with_item_at(place, real[place]) { return true }
  place > 0
    and real == typed.with_item_at(place - 1, typed[place]).with_item_at(place, typed[place - 1])
}

// They may give the slip different names.
pub spec fn agree(a: Guess, b: Guess) -> Bool {
  a.meter == b.meter and a.entered == b.entered and a.likely == b.likely
}

pub spec fn lists_alone(explanations: [Explanation], guess: Guess) -> Bool {
  any found in explanations { found.guesses is [only] and agree(only, guess) }
}
