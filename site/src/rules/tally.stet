// What has been entered for one building, and what it adds up to.
import json { Json }
import ./amount { Amount }
import ./building { Building, main_label }
import ./meter { Meter, Reading }

pub data Taken {
  reading: Reading,
  // This differs from `reading` once a recheck has corrected it.
  first_reading: Reading,
  // Whether the last two looks at the meter agreed.
  is_confirmed: Bool,
}

pub type Entry = taken(Taken) | estimated

// The entries are kept by their meters' labels.
pub type Tally { pub readonly entries: Map<Text, Entry> }
  // The main meter comes first, and is never estimated.
  claim @entries.is_empty() or @entries.get(main_label) is some(:taken(_))

pub Tally is Json

pub fn Tally.new() -> Tally { Tally { entries: Map() } }

pub fn Tally.has(self, meter: Meter) -> Bool { @entries.has(meter.label) }

pub fn Tally.taken(self, meter: Meter) -> Taken? {
  if @entries.get(meter.label) is some(:taken(taken)) { taken } else { none }
}

pub fn Tally.is_confirmed(self, meter: Meter) -> Bool { @taken(meter)?.is_confirmed else false }

// Whether the reading needs another look, whatever the gap is. An estimate never does.
pub fn Tally.is_doubtful(self, meter: Meter) -> Bool {
  taken = @taken(meter) else return false
  not taken.is_confirmed
    and (not meter.is_ordinary_at(taken.reading) or taken.reading != taken.first_reading)
}

pub fn Tally.doubtful_meters(self, building: Building) -> List<Meter> {
  building.meters().filter(meter => @is_doubtful(meter))
}

pub fn Tally.can_read(self, meter: Meter) -> Bool {
  // Other claims only apply where this is true, so it mustn't refuse more than it has to.
  claim result == (meter.label == main_label or not @entries.is_empty())

  meter.label == main_label or @entries.has(main_label)
}

// Does nothing for a home until the main meter has been read. A reading that differs from the last
// isn't confirmed, since the second look can slip as easily as the first.
pub fn Tally.record(edit self, meter: Meter, reading: Reading) {
  claim if old @can_read(meter) { @taken(meter)?.reading == reading }
  claim if not old @can_read(meter) { identical(self, old self) }
  claim @is_confirmed(meter) == ((old @taken(meter))?.reading == reading)

  // The report's "corrected from" is what she entered first, however many looks have followed.
  claim if @taken(meter) is some(now) {
    now.first_reading == if old @taken(meter) is some(was) { was.first_reading } else { reading }
  }

  claim every label: Text {
    label == meter.label or @entries.get(label) == old @entries.get(label)
  }

  if not @can_read(meter) { return }
  earlier = @taken(meter)
  @entries[meter.label] = :taken(Taken {
    reading,
    first_reading: earlier?.first_reading else reading,
    is_confirmed: earlier?.reading == reading,
  })
}

pub fn Tally.can_replace(self, meter: Meter) -> Bool {
  // Wherever she can still make a first reading, she can say which meter it's of.
  claim result == (@taken(meter) is none and (meter.label == main_label or not @entries.is_empty()))

  @can_read(meter) and @taken(meter) is none
}

pub fn Tally.can_estimate(self, meter: Meter) -> Bool {
  claim result == (meter.label != main_label and @can_read(meter) and not @has(meter))

  @entries.has(main_label) and not @has(meter)
}

// Does nothing for the main meter, or until that has been read, or for a home that has an entry.
pub fn Tally.estimate(edit self, meter: Meter) {
  claim if old @entries.has(main_label) and not old @has(meter) {
    @entries.get(meter.label) is some(:estimated)
  } else {
    identical(self, old self)
  }

  claim every label, entry in old @entries { @entries.get(label) == entry }
  claim every label: Text {
    label == meter.label or @entries.get(label) == old @entries.get(label)
  }

  if @can_estimate(meter) { @entries[meter.label] = :estimated }
}

// A meter with no entry counts for nothing yet.
pub fn Tally.use_of(self, meter: Meter) -> Amount {
  claim result.tenths == water_through(self, meter)
  claim result.is_estimated == rests_on_estimate(self, meter)

  match @entries.get(meter.label) {
    some(:taken(taken)) => meter.marked_use_at(taken.reading)
    some(:estimated) => Amount.estimated(meter.usual_use())
    none => Amount.measured(0)
  }
}

pub data Totals { main: Amount, homes: Amount, gap: Amount, tolerance: Amount }

pub fn Tally.totals(self, building: Building) -> Totals {
  claim result.homes.tenths + result.gap.tenths == result.main.tenths
  claim result.main.tenths == water_through(self, building.main)
  claim result.homes.tenths == building.homes.sum(home => water_through(self, home))
  spec is_marked = has_estimate(building, self)
  claim result.homes.is_estimated == is_marked and result.gap.is_estimated == is_marked
  claim result.tolerance.is_estimated == is_marked and not result.main.is_estimated
  claim result.tolerance.tenths == allowed_in(building, self)

  // No reading, however wild, can widen the allowed gap and so hide a leak.
  claim if not is_marked { result.tolerance.tenths == building.tolerance }

  main = @use_of(building.main)
  homes = Amount.total(building.homes.map(home => @use_of(home)))
  leeway = Amount.total(building.homes.map(home => @leeway(home)))
  tolerance = Amount.measured(building.tolerance).plus(leeway)
  Totals { main, homes, gap: main.minus(homes), tolerance }
}

// An estimate may be off by a quarter. It widens the tolerance by that much in its own month, and
// again when it's caught up.
fn Tally.leeway(self, home: Meter) -> Amount {
  claim result.tenths == quarters_for(self, home)
  claim result.is_estimated == rests_on_estimate(self, home)

  match @entries.get(home.label) {
    some(:estimated) => Amount.estimated(home.usual_use() / 4)
    some(:taken(_)) if not home.estimates.is_empty() =>
      Amount.estimated(home.estimates.sum(estimate => Int(estimate) / 4))
    else => Amount.measured(0)
  }
}

spec fn rests_on_estimate(tally: Tally, meter: Meter) -> Bool {
  entry = tally.entries.get(meter.label) else return false
  entry is :estimated or not meter.estimates.is_empty()
}

pub spec fn has_estimate(building: Building, tally: Tally) -> Bool {
  any home in building.homes { rests_on_estimate(tally, home) }
}

pub spec fn gap_in(building: Building, tally: Tally) -> Int {
  water_through(tally, building.main) - building.homes.sum(home => water_through(tally, home))
}

pub spec fn allowed_in(building: Building, tally: Tally) -> Int {
  building.tolerance + building.homes.sum(home => quarters_for(tally, home))
}

spec fn water_through(tally: Tally, meter: Meter) -> Int {
  if tally.taken(meter) is some(taken) { return meter.use_at(taken.reading) }
  if tally.has(meter) { meter.usual_use() } else { 0 }
}

spec fn quarters_for(tally: Tally, meter: Meter) -> Int {
  entry = tally.entries.get(meter.label) else return 0
  if entry is :estimated { return meter.usual_use() / 4 }
  meter.estimates.sum(estimate => Int(estimate) / 4)
}

pub fn Totals.is_within_tolerance(self) -> Bool {
  claim result == (-@tolerance.tenths <= @gap.tenths <= @tolerance.tenths)

  @gap.tenths.abs() <= @tolerance.tenths
}

pub fn Tally.is_complete(self, building: Building) -> Bool {
  claim result == every meter in building.meters() { @entries.has(meter.label) }

  @has(building.main) and building.homes.all(home => @has(home))
}

// How far the gap would move if a meter's reading were changed from one value to another.
pub spec fn gap_shift(meter: Meter, from: Reading, to: Reading) -> Int {
  more_water = meter.use_at(to) - meter.use_at(from)
  if meter.label == main_label { more_water } else { -more_water }
}

// Correcting a reading moves the gap by just that meter's water, and doesn't move what's allowed.
pub proof fn correction_moves_gap(
  building: Building,
  before: Tally,
  after: Tally,
  meter: Meter,
  from: Reading,
  to: Reading,
) {
  require building.owns(meter)
  require before.taken(meter)?.reading == from and after.taken(meter)?.reading == to
  require every label: Text {
    label == meter.label or after.entries.get(label) == before.entries.get(label)
  }

  claim gap_in(building, after) == gap_in(building, before) + gap_shift(meter, from, to)
  claim allowed_in(building, after) == allowed_in(building, before)
  claim has_estimate(building, after) == has_estimate(building, before)

  sum_same(building.homes, home => quarters_for(after, home), home => quarters_for(before, home))
  if building.homes.find(meter) is some(at) {
    sum_differs_at(
      building.homes,
      at,
      home => water_through(after, home),
      home => water_through(before, home),
    )
  } else {
    sum_same(
      building.homes,
      home => water_through(after, home),
      home => water_through(before, home),
    )
  }
}
