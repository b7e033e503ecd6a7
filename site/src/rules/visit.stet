// One visit to a building: the tally, where the reader stands, and the steps that she can undo.
import json { Json }
import ./building { Building, main_label }
import ./meter { Meter, Reading, Replacement }
import ./tally { Entry, Taken, Tally }

pub data Progress {
  tally: Tally,
  // The label of the meter that she's at, or none while she looks at the result.
  at: Text?,
  // The stops that are left on a recheck walk.
  walk: List<Text>,
  // The meters that she has found replaced this month, by their labels.
  replacements: Map<Text, Replacement> = Map(),
}

pub type Visit { pub readonly now: Progress, past: List<Progress> }

pub Visit is Json

// What the reader found at a meter. There's no reading if its cupboard was locked.
pub data Finding { meter: Meter, reading: Reading? }

pub fn Visit.new() -> Visit {
  Visit { now: Progress { tally: Tally(), at: main_label, walk: [] }, past: [] }
}

// Enters the findings as one step, and moves on to the next meter.
pub fn Visit.enter(edit self, building: Building, findings: [Finding]) {
  // Undo brings back the steps before this one too, so it's exact however often it's used.
  claim identical(undone(self), old self)

  // No meter is replaced or put back, and no other meter's entry changes.
  claim identical(@now.replacements, old @now.replacements)
  claim every label: Text {
    mentions(findings, label) or @now.tally.entries.get(label) == old @now.tally.entries.get(label)
  }

  // Each finding lands on its own meter. The page never names one twice in a step.
  claim every i, finding in findings {
    if old @now.tally.can_read(finding.meter) and is_alone_at_its_meter(findings, i) {
      @now.tally.entries.get(finding.meter.label) == entry_after(old @now.tally, finding)
    }
  }

  // Whatever she finds, a meter that has been read stays read, and its first reading is kept.
  claim every meter: Meter {
    if old @now.tally.taken(meter) is some(was) {
      @now.tally.taken(meter)?.first_reading == was.first_reading
    }
  }

  @past.push(@now)
  for finding in findings { @now.enter(building, finding) }
}

spec fn mentions(findings: [Finding], label: Str) -> Bool {
  any finding in findings { finding.meter.label == label }
}

spec fn is_alone_at_its_meter(findings: [Finding], at: Int) -> Bool {
  require 0 <= at < findings.size

  every i, other in findings { i == at or other.meter.label != findings[at].meter.label }
}

spec fn entry_after(tally: Tally, finding: Finding) -> Entry? {
  earlier = tally.entries.get(finding.meter.label)
  match (earlier, finding.reading) {
    (some(:taken(was)), some(reading)) =>
      Entry.taken(Taken { ..was, reading, is_confirmed: was.reading == reading })
    (_, some(reading)) =>
      Entry.taken(Taken { reading, first_reading: reading, is_confirmed: false })
    (none, none) if finding.meter.label != main_label => Entry.estimated
    (_, none) => earlier
  }
}

fn Progress.enter(edit self, building: Building, finding: Finding) {
  claim if old @tally.can_read(finding.meter) {
    @tally.entries.get(finding.meter.label) == entry_after(old @tally, finding)
  }

  claim every label: Text {
    label == finding.meter.label or @tally.entries.get(label) == old @tally.entries.get(label)
  }

  // A stop stays on the walk until she reads it, or the gap closes with its reading not in doubt.
  claim every meter in building.meters() {
    is_ahead = (old @walk).has(meter.label) and meter.label != finding.meter.label
    is_needed = @tally.is_doubtful(meter) or not @tally.totals(building).is_within_tolerance()
    @walk.has(meter.label) == (is_ahead and is_needed)
  }

  match finding.reading {
    some(reading) => @tally.record(finding.meter, reading)
    none => @tally.estimate(finding.meter)
  }

  @walk.retain(label => label != finding.meter.label)
  if @tally.totals(building).is_within_tolerance() {
    doubtful = @tally.doubtful_meters(building)
    @walk.retain(label => doubtful.any(meter => meter.label == label))
  }

  @at = @next_stop(building, finding.meter)
}

// Meters that were skipped come after those that are still ahead.
fn Progress.next_stop(self, building: Building, from: Meter) -> Text? {
  if @walk.first() is some(label) { return label }
  meters = building.meters()
  here = meters.find_where(meter => meter.label == from.label) else 0
  (meters[here..] + meters[..here]).first_where(meter => not @tally.has(meter))?.label
}

// Notes a new meter as one step, in place of any earlier figures for it. Does nothing at a meter
// that has a reading, since that was made on the register which she knew of then.
pub fn Visit.replace_meter(edit self, meter: Meter, replacement: Replacement) {
  claim if old @now.tally.can_replace(meter) {
    @now.replacements.get(meter.label) == replacement and identical(undone(self), old self)
  } else {
    identical(self, old self)
  }

  // No entry changes, and no other meter.
  claim identical(@now.tally, old @now.tally)
  claim every label: Text {
    label == meter.label or @now.replacements.get(label) == old @now.replacements.get(label)
  }

  if not @now.tally.can_replace(meter) { return }
  @past.push(@now)
  @now.replacements[meter.label] = replacement
}

pub fn Visit.meter_in(self, building: Building) -> Meter? {
  claim if result is some(meter) { building.meters().has(meter) and @now.at == meter.label }
  claim every meter in building.meters() {
    if @now.at == meter.label { result == meter }
  }

  building.meter(try @now.at)
}

pub fn Visit.go_to(edit self, meter: Meter) {
  claim identical(@now.tally, old @now.tally) and identical(@past, old @past)
  claim identical(@now.replacements, old @now.replacements)

  if @now.tally.can_read(meter) { @now.at = meter.label }
}

// Looking at the result gives up any walk, since the result offers a fresh one.
pub fn Visit.show_result(edit self) {
  claim identical(@now.tally, old @now.tally) and identical(@past, old @past)
  claim identical(@now.replacements, old @now.replacements)

  @now.at = none
  @now.walk.clear()
}

pub fn Visit.start_walk(edit self, take stops: List<Text>) {
  // Taking up a suggestion changes no reading.
  claim identical(@now.tally, old @now.tally) and identical(@past, old @past)
  claim identical(@now.replacements, old @now.replacements)

  @now.at = stops.first()
  @now.walk = stops
}

pub fn Visit.can_start_over(self) -> Bool {
  not @now.tally.entries.is_empty() or not @now.replacements.is_empty()
}

pub fn Visit.start_over(edit self) {
  claim identical(undone(self), old self)
  claim @now.tally.entries.is_empty() and @now.at == main_label and @now.walk.is_empty()
  claim @now.replacements.is_empty()

  @past.push(replace(edit @now, Visit().now))
}

pub fn Visit.can_undo(self) -> Bool { not @past.is_empty() }

pub fn Visit.undo(edit self) {
  claim if old @can_undo() {
    identical(@past + [@now], old @past)
  } else {
    identical(self, old self)
  }

  @now = @past.pop() else return
}

spec fn undone(after: Visit) -> Visit {
  var visit = after
  visit.undo()
  visit
}
