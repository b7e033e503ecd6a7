// What a tally means for the reader: keep reading, recheck a few meters, or leave.
import ./building { Building }
import ./meter { Meter }
import ./slips { Explanation }
import ./tally { Tally }

pub const max_stops = 4

// A reason to look at a meter again.
pub type Lead = slip(Explanation) | odd_use(Meter) | main_unconfirmed(Meter)

pub data Walk { leads: List<Lead> = [], stops: List<Text> = [] }

// In an overcount the homes used more than came in, which no leak can cause.
pub type Verdict = unfinished | balanced | recheck(Walk) | possible_leak | overcount

pub fn judge(building: Building, tally: Tally) -> Verdict {
  spec gap = tally.totals(building).gap.tenths
  spec tolerance = tally.totals(building).tolerance.tenths
  claim (result is :unfinished) == not tally.is_complete(building)
  claim (result is :balanced) == (tally.is_complete(building) and -tolerance <= gap <= tolerance)

  // Nobody sends for a plumber unless water is missing, or on one look at the main meter.
  claim if result is :possible_leak { gap > tolerance and tally.is_confirmed(building.main) }
  claim if result is :overcount { gap < -tolerance and tally.is_confirmed(building.main) }
  claim if result is :recheck(offered) { 1 <= offered.stops.size <= 4 }

  if not tally.is_complete(building) { return :unfinished }
  totals = tally.totals(building)
  if totals.is_within_tolerance() { return :balanced }

  walk = plan_walk(building, tally)
  if not walk.stops.is_empty() { return :recheck(walk) }
  if totals.gap.tenths > totals.tolerance.tenths { :possible_leak } else { :overcount }
}

// The meters whose use is far from usual, and that haven't been confirmed.
pub fn odd_meters(building: Building, tally: Tally) -> List<Meter> {
  building.meters().filter(meter => {
    slips.doubted_reading(meter, tally) is some(reading) and not meter.is_ordinary_at(reading)
  })
}

fn plan_walk(building: Building, tally: Tally) -> Walk {
  claim result.stops.size <= max_stops
  claim tally.is_confirmed(building.main) or not result.stops.is_empty()

  var walk = Walk {}
  explanations = slips.explain(building, tally)
  for found in explanations.filter(found => not found.is_long_shot()) { walk.follow(:slip(found)) }
  for meter in odd_meters(building, tally) { walk.follow(:odd_use(meter)) }
  if not tally.is_confirmed(building.main) { walk.follow(:main_unconfirmed(building.main)) }
  if not walk.stops.is_empty() { return walk }

  // Long shots get a walk of their own, once the only other choice is to report the gap.
  for found in explanations { walk.follow(:slip(found)) }
  walk
}

// Adds a lead if it goes somewhere new, and all of it fits in a short walk.
fn Walk.follow(edit self, lead: Lead) {
  fresh = lead.labels().filter(label => not @stops.has(label))
  if fresh.is_empty() or @stops.size + fresh.size > max_stops { return }
  @leads.push(lead)
  @stops.append(fresh)
}

pub fn Lead.labels(self) -> List<Text> {
  match self {
    :slip(found) => found.guesses.map(guess => guess.meter.label)
    :odd_use(meter) | :main_unconfirmed(meter) => [meter.label]
  }
}
