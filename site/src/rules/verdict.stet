// What a tally means for the reader: keep reading, recheck a few meters, or leave.
import ./building { Building }
import ./meter { Meter }
import ./slips { Explanation }
import ./suspicion { blames_only_suspects }
import ./tally { Tally }

pub const max_stops = 4

// A reason to look at a meter again.
pub type Lead =
  | slip(Explanation)
  | odd_use(Meter)
  | changed(Meter)
  | main_unconfirmed(Meter)
  | home_unconfirmed(Meter)

pub data Walk { leads: List<Lead> = [], stops: List<Text> = [] }

// In an overcount the homes used more than came in, which no leak can cause.
pub type Verdict = unfinished | balanced | recheck(Walk) | possible_leak | overcount

pub fn Verdict.is_final(self) -> Bool { self is :balanced | :possible_leak | :overcount }

pub fn judge(building: Building, tally: Tally) -> Verdict {
  spec gap = tally.totals(building).gap.tenths
  spec tolerance = tally.totals(building).tolerance.tenths
  claim (result is :unfinished) == not tally.is_complete(building)
  spec is_allowed = -tolerance <= gap <= tolerance
  spec has_doubt = any meter in building.meters() { tally.is_doubtful(meter) }
  claim (result is :balanced) == (tally.is_complete(building) and is_allowed and not has_doubt)

  // She never leaves with a home charged for a wild use, or a changed one, on a single look.
  claim if result is :balanced | :possible_leak | :overcount { is_safe_to_bill(building, tally) }

  // Nothing else keeps her in a building whose gap is allowed.
  claim if is_allowed and result is :recheck(_) { not is_safe_to_bill(building, tally) }

  // Nobody sends for a plumber unless water is missing, or tests the meters unless they're over.
  claim if result is :possible_leak { gap > tolerance }
  claim if result is :overcount { gap < -tolerance }

  // Neither is reported on one look at any meter, since any slips at all could be the cause. That
  // covers Main, and leaves no odd use or slip to suggest, as those are only at unconfirmed meters.
  claim if result is :possible_leak | :overcount { is_all_confirmed(building, tally) }

  // A walk is short, and sends her to no meter twice, nor to one that's locked or confirmed.
  claim if result is :recheck(offered) { 1 <= offered.stops.size <= 4 }
  claim if result is :recheck(offered) { wastes_no_stop(building, tally, offered.stops) }

  // While the gap is allowed, she's sent only to doubtful meters.
  claim if is_allowed and result is :recheck(offered) {
    are_all_doubtful(building, tally, offered.stops)
  }

  if not tally.is_complete(building) { return :unfinished }
  totals = tally.totals(building)
  if totals.is_within_tolerance() {
    doubts = plan_doubtful_stops(building, tally)
    return if doubts.stops.is_empty() { :balanced } else { :recheck(doubts) }
  }

  walk = plan_walk(building, tally)
  if not walk.stops.is_empty() { return :recheck(walk) }
  if totals.gap.tenths > totals.tolerance.tenths { :possible_leak } else { :overcount }
}

spec fn is_safe_to_bill(building: Building, tally: Tally) -> Bool {
  every meter in [building.main] + building.homes {
    if tally.entries.get(meter.label) is some(:taken(taken)) and not taken.is_confirmed {
      taken.reading == taken.first_reading
        and meter.usual_use() <= 2 * meter.use_at(taken.reading) <= 4 * meter.usual_use()
    }
  }
}

spec fn is_all_confirmed(building: Building, tally: Tally) -> Bool {
  every meter in [building.main] + building.homes {
    if tally.entries.get(meter.label) is some(:taken(taken)) { taken.is_confirmed }
  }
}

spec fn wastes_no_stop(building: Building, tally: Tally, stops: [Text]) -> Bool {
  are_distinct(stops) and every label in stops { awaits_second_look(building, tally, label) }
}

spec fn awaits_second_look(building: Building, tally: Tally, label: Str) -> Bool {
  any meter in [building.main] + building.homes {
    meter.label == label and tally.taken(meter) is some(taken) and not taken.is_confirmed
  }
}

spec fn are_all_doubtful(building: Building, tally: Tally, stops: [Text]) -> Bool {
  every label in stops {
    any meter in building.meters() { meter.label == label and tally.is_doubtful(meter) }
  }
}

spec fn are_distinct(labels: [Text]) -> Bool {
  every i in 0..labels.size {
    every j in 0..i { labels[j] != labels[i] }
  }
}

spec fn is_odd(tally: Tally, meter: Meter) -> Bool {
  tally.taken(meter) is some(taken)
    and not taken.is_confirmed
    and not meter.is_ordinary_at(taken.reading)
}

// The meters whose use is far from usual, and that haven't been confirmed.
pub fn odd_meters(building: Building, tally: Tally) -> List<Meter> {
  claim every meter: Meter {
    result.has(meter) == (building.meters().has(meter) and is_odd(tally, meter))
  }

  building.meters().filter(meter => {
    slips.unconfirmed_reading(meter, tally) is some(reading) and not meter.is_ordinary_at(reading)
  })
}

// A slip can close a gap as well as open one, so an allowed gap doesn't vouch for these readings.
fn plan_doubtful_stops(building: Building, tally: Tally) -> Walk {
  claim result.stops.size <= max_stops and wastes_no_stop(building, tally, result.stops)
  claim are_all_doubtful(building, tally, result.stops)
  claim result.stops.is_empty() == tally.doubtful_meters(building).is_empty()

  var walk = Walk {}
  odd = odd_meters(building, tally)
  for i, meter in tally.doubtful_meters(building) {
    invariant (i == 0) == walk.stops.is_empty()
    invariant wastes_no_stop(building, tally, walk.stops) and walk.stops.size <= max_stops
    invariant are_all_doubtful(building, tally, walk.stops)

    walk.follow(if odd.has(meter) { :odd_use(meter) } else { :changed(meter) })
  }

  walk
}

fn plan_walk(building: Building, tally: Tally) -> Walk {
  // Main can be a stop, and `wastes_no_stop` needs every stop to have a reading.
  proved require tally.has(building.main)
  claim result.stops.size <= max_stops and wastes_no_stop(building, tally, result.stops)
  claim if result.stops.is_empty() { is_all_confirmed(building, tally) }

  var walk = Walk {}
  explanations = slips.explain(building, tally)
  for found in explanations.filter(found => not found.is_long_shot()) {
    invariant wastes_no_stop(building, tally, walk.stops) and walk.stops.size <= max_stops

    proof stops_are_suspects(building, tally, found)
    walk.follow(:slip(found))
  }

  for meter in odd_meters(building, tally) {
    invariant wastes_no_stop(building, tally, walk.stops) and walk.stops.size <= max_stops

    walk.follow(:odd_use(meter))
  }

  if not tally.is_confirmed(building.main) { walk.follow(:main_unconfirmed(building.main)) }
  if not walk.stops.is_empty() { return walk }

  // Long shots get a walk of their own, once nothing likelier is left.
  for found in explanations {
    invariant wastes_no_stop(building, tally, walk.stops) and walk.stops.size <= max_stops

    proof stops_are_suspects(building, tally, found)
    walk.follow(:slip(found))
  }

  if walk.stops.is_empty() { plan_second_looks(building, tally) } else { walk }
}

// The search can't know every slip, so the other meters are read again before a gap is reported.
fn plan_second_looks(building: Building, tally: Tally) -> Walk {
  claim result.stops.size <= max_stops and wastes_no_stop(building, tally, result.stops)
  claim if result.stops.is_empty() { is_all_confirmed(building, tally) }

  var walk = Walk {}
  unconfirmed =
    building.meters().filter(meter => slips.unconfirmed_reading(meter, tally) is not none)
  for i, meter in unconfirmed {
    // This is why a walk with no stops means that every meter is confirmed.
    invariant i == 0 or not walk.stops.is_empty()
    invariant wastes_no_stop(building, tally, walk.stops) and walk.stops.size <= max_stops

    walk.follow(:home_unconfirmed(meter))
  }

  walk
}

proof fn stops_are_suspects(building: Building, tally: Tally, found: Explanation) {
  require blames_only_suspects(building, tally, found)
  claim wastes_no_stop(building, tally, Lead.slip(found).labels())
}

// Adds a lead if it goes somewhere new, and all of it fits in a short walk.
fn Walk.follow(edit self, lead: Lead) {
  spec labels = lead.labels()
  claim @stops.size >= old @stops.size and @stops.size <= max(old @stops.size, max_stops)
  claim if 1 <= labels.size <= max_stops { not @stops.is_empty() }
  claim every label in @stops { (old @stops).has(label) or labels.has(label) }
  claim if are_distinct(old @stops) and are_distinct(labels) { are_distinct(@stops) }

  fresh = lead.labels().filter(label => not @stops.has(label))
  if fresh.is_empty() or @stops.size + fresh.size > max_stops { return }
  @leads.push(lead)
  @stops.append(fresh)
}

pub fn Lead.labels(self) -> List<Text> {
  match self {
    :slip(found) => found.guesses.map(guess => guess.meter.label)
    :odd_use(meter) | :changed(meter) | :main_unconfirmed(meter) | :home_unconfirmed(meter) => [
      meter.label,
    ]
  }
}
