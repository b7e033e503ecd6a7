// The reading that's being typed or dialed. It belongs to one meter, and never shows at another.
import ./round
import ./rules/building { Building }
import ./rules/dials { Hand }
import ./rules/draft { Draft }
import ./rules/meter { Digit, Meter, Reading }

// The building's id is kept too, since two of her buildings can have meters that are just alike.
var jotted: (Text, Meter, Draft)? = none

// Whichever way she chose to enter the last dial meter, the next one starts that way.
var prefers_dials = true

fn jotted_at(building: Building, meter: Meter) -> Draft? {
  (id, owner, draft) = try @jotted
  if id == building.id and owner == meter { draft } else { none }
}

pub fn is_begun(building: Building, meter: Meter) -> Bool { jotted_at(building, meter) is not none }

pub fn draft_for(building: Building, meter: Meter) -> Draft {
  if jotted_at(building, meter) is some(draft) { return draft }
  if meter.register == :dials and @prefers_dials { Draft.blank_dials() } else { :typed([]) }
}

// This is none until the reading on the pad is whole.
pub fn reading_for(building: Building, meter: Meter) -> Reading? {
  draft_for(building, meter).reading(meter.register)
}

pub fn write(building: Building, meter: Meter, take draft: Draft) {
  @jotted = (building.id, meter, draft)
}

pub fn clear() { @jotted = none }

pub fn type_digit(building: Building, meter: Meter, digit: Digit) {
  write(building, meter, draft_for(building, meter).with_digit(meter.register, digit))
}

pub fn erase(building: Building, meter: Meter) {
  write(building, meter, draft_for(building, meter).erased())
}

pub fn turn_hand(building: Building, meter: Meter, place: Int, hand: Hand) {
  write(building, meter, draft_for(building, meter).with_hand(place, hand))
}

pub fn switch_input(building: Building, meter: Meter) {
  write(building, meter, draft_for(building, meter).switched())
  @prefers_dials = draft_for(building, meter) is :dialed(_)
}

pub fn enter(building: Building, meter: Meter) {
  reading = reading_for(building, meter) else return
  clear()
  round.enter(building, meter, reading)
}

pub fn undo(building: Building) {
  if not round.visit_to(building).can_undo() { return }
  clear()
  round.undo(building)
}

pub fn start_over(building: Building) {
  clear()
  round.start_over(building)
}
