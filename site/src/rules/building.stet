import json { Json }
import ./meter { Meter }

pub const main_label = "Main"

pub data Building {
  key id: Text,
  name: Text,
  main: Meter,
  // These are in the order that they're walked, so neighbors here are neighbors on the wall.
  homes: List<Meter>,
  // The gap, in either direction, that's put down to drips and to the meters' own error.
  tolerance: u16,
} where main.label == main_label and main.estimates.is_empty() and has_own_labels(homes)

pub Building is Json

// A tally is kept by label, so two meters that shared one would share a reading.
fn has_own_labels(homes: [Meter]) -> Bool {
  claim result == every i, home in homes {
    home.label != main_label and every j in 0..i { homes[j].label != home.label }
  }

  for i, home in homes {
    if home.label == main_label or homes[..i].any(other => other.label == home.label) {
      return false
    }
  }

  true
}

pub fn Building.meters(self) -> List<Meter> { [@main] + @homes }

pub spec fn Building.owns(self, meter: Meter) -> Bool { meter == @main or @homes.has(meter) }

pub fn Building.meter(self, label: Str) -> Meter? {
  @meters().first_where(meter => meter.label == label)
}
