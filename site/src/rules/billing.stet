// Why no water is charged twice or lost, however many months a home is locked. Nothing here runs.
import ./book { carried_forward }
import ./meter { Meter, Reading, Register, max_months, turns, use_is_what_flowed }
import ./tally { Tally }

// A closed month, and the water that really went through one meter in it.
pub data Month { tally: Tally, water: Size }

// Whether each reading is what the register showed, and the last month has one. The meter was last
// read as `last`, and `unread` is the water that had passed since then when these months began.
spec fn is_read_rightly(
  label: Str,
  register: Register,
  last: Reading,
  unread: Int,
  months: [Month],
) -> Bool {
  month = months.first() else return false
  flowed = unread + month.water
  match month.tally.entries.get(label) {
    some(:taken(taken)) => turns(register, last, flowed, taken.reading)
      and (months.size == 1 or is_read_rightly(label, register, taken.reading, 0, months[1..]))
    some(:estimated) => is_read_rightly(label, register, last, flowed, months[1..])
    none => false
  }
}

// The sum of the meter's monthly uses, estimates included, as each month is closed in turn.
spec fn billed(meter: Meter, months: [Month]) -> Int {
  month = months.first() else return 0
  month.tally.use_of(meter).tenths + billed(carried_forward(meter, month.tally), months[1..])
}

// Straight after a real reading nothing is charged or unread, so the uses are just the water.
pub proof fn bills_add_up_to_the_water(meter: Meter, unread: Int, months: [Month]) {
  require meter.replaced is none and meter.estimates.size + months.size <= max_months
  require is_read_rightly(meter.label, meter.register, meter.start, unread, months)
  claim meter.charged().tenths + billed(meter, months) == unread + months.sum(month => month.water)

  first = months[0]
  still_unread = if first.tally.taken(meter) is none { unread + first.water } else { 0 }
  next = carried_forward(meter, first.tally)
  if first.tally.taken(meter) is some(taken) {
    use_is_what_flowed(meter, 0, unread + first.water, taken.reading)
  }

  // The first month leaves the home owing, or owed, just what the later months start with.
  prove meter.charged().tenths + first.tally.use_of(meter).tenths - unread - first.water
    == next.charged().tenths - still_unread
  if months.size > 1 { bills_add_up_to_the_water(next, still_unread, months[1..]) }
}
