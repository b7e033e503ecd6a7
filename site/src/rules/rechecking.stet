// Why the walks end for a reader who reads every stop rightly. Nothing here runs.
import ./building { Building }
import ./meter { Meter, Reading }
import ./tally { Tally }

// `shown` has what each meter really shows, by its label.
spec fn looks_left_at(meter: Meter, tally: Tally, shown: Map<Text, Reading>) -> Int {
  taken = tally.taken(meter) else return 0
  if taken.is_confirmed { return 0 }
  if shown.get(meter.label) == taken.reading { 1 } else { 2 }
}

spec fn looks_left(building: Building, tally: Tally, shown: Map<Text, Reading>) -> Int {
  claim 0 <= result <= 2 * (1 + building.homes.size)

  ([building.main] + building.homes).sum(meter => looks_left_at(meter, tally, shown))
}

fn after_look(take tally: Tally, meter: Meter, reading: Reading) -> Tally {
  tally.record(meter, reading)
  tally
}

// `judge` only offers stops that are read and unconfirmed. A right look at one uses up one of the
// looks that are left, and there are never more than two for each meter.
pub proof fn right_looks_run_out(
  building: Building,
  tally: Tally,
  shown: Map<Text, Reading>,
  stop: Meter,
  reading: Reading,
  after: Tally,
) {
  require building.owns(stop) and shown.get(stop.label) == reading
  require tally.taken(stop) is some(taken) and not taken.is_confirmed
  require identical(after, after_look(tally, stop, reading))
  claim looks_left(building, after, shown) == looks_left(building, tally, shown) - 1

  meters = [building.main] + building.homes
  if meters.find(stop) is some(at) {
    sum_differs_at(
      meters,
      at,
      meter => looks_left_at(meter, after, shown),
      meter => looks_left_at(meter, tally, shown),
    )
  }
}
