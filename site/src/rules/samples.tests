// A small building for the tests of the rules. Each home usually uses 10.0 m³.
import ./building { Building }
import ./meter { Meter, Reading, Register }
import ./tally { Tally }

pub fn home(label: Str, start: Reading, register: Register = :drums) -> Meter {
  Meter { label, register, start, history: [100; 5] }
}

pub const main_meter = Meter { label: "Main", register: :bulk, start: 500_000, history: [300; 5] }
pub const home_a = home("A", 1250)
pub const home_b = home("B", 42_060)
pub const home_c = home("C", 7180, register: :dials)

pub const sample = Building {
  id: "sample",
  name: "Sample House",
  main: main_meter,
  homes: [home_a, home_b, home_c],
  tolerance: 10,
}

// Enters the readings in order, starting with the main meter's.
pub fn tally_of(readings: [Reading], building: Building = sample) -> Tally {
  var tally = Tally()
  for i, reading in readings { tally.record(building.meters()[i], reading) }
  tally
}

// The sample, after home A has been charged these estimates.
pub fn sample_after(estimates: List<u32>) -> Building {
  Building { ..sample, homes: [Meter { ..home_a, estimates }, home_b, home_c] }
}
