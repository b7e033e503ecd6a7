import ./meter { Meter }

pub const main_label = "Main"

pub data Building {
  key id: Text,
  name: Text,
  main: Meter,
  // These are in the order that they're walked, so neighbors here are neighbors on the wall.
  homes: List<Meter>,
  // The gap, in either direction, that's put down to drips and to the meters' own error.
  tolerance: u16,
} where main.label == main_label

pub fn Building.meters(self) -> List<Meter> { [@main] + @homes }

pub fn Building.meter(self, label: Str) -> Meter? {
  @meters().first_where(meter => meter.label == label)
}
