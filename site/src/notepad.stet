// The reading that's being typed or dialed. It belongs to one meter, and never shows at another.
import ./round
import ./rules/building { Building }
import ./rules/draft { Draft }
import ./rules/meter { Digit, Meter }
import ./rules/visit { Finding }

var jotted: (Meter, Draft)? = none

pub fn draft_for(meter: Meter) -> Draft {
  if @jotted is some((owner, draft)) and owner == meter { return draft }
  :typed([])
}

pub fn write(meter: Meter, take draft: Draft) { @jotted = (meter, draft) }

pub fn clear() { @jotted = none }

pub fn type_digit(meter: Meter, digit: Digit) {
  write(meter, draft_for(meter).with_digit(meter.register, digit))

  // With the focus there, a keyboard's Enter key enters the reading.
  if draft_for(meter).reading(meter.register) is not none { Window.focus("enter") }
}

pub fn erase(meter: Meter) { write(meter, draft_for(meter).erased()) }

pub fn enter(building: Building, meter: Meter) {
  reading = draft_for(meter).reading(meter.register) else return
  clear()
  round.enter(building, [Finding { meter, reading }])
}
