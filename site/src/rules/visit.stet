// One visit to a building: the tally, where the reader stands, and the steps that she can undo.
import json { Json }
import ./building { Building, main_label }
import ./meter { Meter, Reading }
import ./tally { Tally }

pub data Progress {
  tally: Tally,
  // The label of the meter that she's at, or none while she looks at the result.
  at: Text?,
  // The stops that are left on a recheck walk.
  walk: List<Text>,
}

pub type Visit { pub readonly now: Progress, past: List<Progress> }

pub Visit is Json

// What the reader found at a meter. There's no reading if its cupboard was locked.
pub data Finding { meter: Meter, reading: Reading? }

pub fn Visit.new() -> Visit {
  Visit { now: Progress { tally: Tally(), at: main_label, walk: [] }, past: [] }
}

// Enters the findings as one step, and moves on to the next meter.
pub fn Visit.enter(edit self, building: Building, findings: [Finding]) {
  // Undo brings back the steps before this one too, so it's exact however often it's used.
  claim identical(undone(self), old self)

  @past.push(@now)
  for finding in findings { @now.enter(building, finding) }
}

fn Progress.enter(edit self, building: Building, finding: Finding) {
  match finding.reading {
    some(reading) => @tally.record(finding.meter, reading)
    none => @tally.estimate(finding.meter)
  }

  @walk.retain(label => label != finding.meter.label)
  if @tally.totals(building).is_within_tolerance() { @walk.clear() }
  @at = @next_stop(building, finding.meter)
}

// Meters that were skipped come after those that are still ahead.
fn Progress.next_stop(self, building: Building, from: Meter) -> Text? {
  if @walk.first() is some(label) { return label }
  meters = building.meters()
  here = meters.find_where(meter => meter.label == from.label) else 0
  (meters[here..] + meters[..here]).first_where(meter => not @tally.has(meter))?.label
}

pub fn Visit.meter_in(self, building: Building) -> Meter? { building.meter(try @now.at) }

pub fn Visit.go_to(edit self, meter: Meter) {
  claim identical(@now.tally, old @now.tally) and identical(@past, old @past)

  if @now.tally.can_read(meter) { @now.at = meter.label }
}

// Looking at the result gives up any walk, since the result offers a fresh one.
pub fn Visit.show_result(edit self) {
  claim identical(@now.tally, old @now.tally) and identical(@past, old @past)

  @now.at = none
  @now.walk.clear()
}

pub fn Visit.start_walk(edit self, take stops: List<Text>) {
  // Taking up a suggestion changes no reading.
  claim identical(@now.tally, old @now.tally) and identical(@past, old @past)

  @now.at = stops.first()
  @now.walk = stops
}

pub fn Visit.start_over(edit self) {
  claim identical(undone(self), old self)

  @past.push(replace(edit @now, Visit().now))
}

pub fn Visit.can_undo(self) -> Bool { not @past.is_empty() }

pub fn Visit.undo(edit self) {
  claim if old @can_undo() {
    identical(@past + [@now], old @past)
  } else {
    identical(self, old self)
  }

  @now = @past.pop() else return
}

spec fn undone(after: Visit) -> Visit {
  var visit = after
  visit.undo()
  visit
}
