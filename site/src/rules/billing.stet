// Why no water is charged twice or lost, however many months a home is locked, and however often
// its meter is replaced. Nothing here runs.
import ./book { fitted, in_next_month }
import ./meter { Meter, Reading, Register, Replacement, max_months, turns, use_is_what_flowed }
import ./tally { Tally }

// A closed month, and the water that really went to one home in it. If its meter was replaced,
// `water_before` went through the old one, and `water` through the new. Either may be negative,
// where it takes back some of an earlier reading that was too high.
pub data Month { tally: Tally, replacement: Replacement?, water_before: Int, water: Int }

// Whether each reading, hers or the fitter's, is what the register showed, and the last month has
// one of hers. The register last showed `last`, and `unread` is the water that had passed through
// it since then when these months began.
spec fn is_read_rightly(
  label: Str,
  register: Register,
  last: Reading,
  unread: Int,
  months: [Month],
) -> Bool {
  month = months.first() else return false
  kind = month.replacement?.register else register
  start = month.replacement?.first else last
  flowed = through_present_meter(month, unread)
  is_tag_right = if month.replacement is some(tag) {
    turns(register, last, unread + month.water_before, tag.final)
  } else {
    true
  }

  is_tag_right and match month.tally.entries.get(label) {
    some(:taken(taken)) => turns(kind, start, flowed, taken.reading)
      and (months.size == 1 or is_read_rightly(label, kind, taken.reading, 0, months[1..]))
    some(:estimated) => is_read_rightly(label, kind, start, flowed, months[1..])
    none => false
  }
}

// The unread water that has passed through the meter which is there at the end of the month.
spec fn through_present_meter(month: Month, unread: Int) -> Int {
  if month.replacement is none { unread + month.water_before + month.water } else { month.water }
}

// The sum of the home's monthly uses, estimates included, as each month is closed in turn.
spec fn billed(meter: Meter, months: [Month]) -> Int {
  month = months.first() else return 0
  standing = fitted(meter, month.replacement)
  month.tally.use_of(standing).tenths + billed(in_next_month(standing, month.tally), months[1..])
}

// Straight after a real reading nothing is charged, brought forward or unread, so the uses are just
// the water.
pub proof fn bills_add_up_to_the_water(meter: Meter, unread: Int, months: [Month]) {
  require meter.replaced is none and meter.estimates.size + months.size <= max_months

  // Each locked month brings forward less than one register's worth, so the sum fits.
  require meter.brought_forward.abs() <= meter.estimates.size * Register.bulk.capacity
  require is_read_rightly(meter.label, meter.register, meter.start, unread, months)
  claim meter.charged().tenths + billed(meter, months)
    == meter.brought_forward + unread + months.sum(month => month.water_before + month.water)

  first = months[0]
  standing = fitted(meter, first.replacement)
  through_old = if first.replacement is none { 0 } else { unread + first.water_before }
  through_new = through_present_meter(first, unread)
  still_unread = if first.tally.taken(meter) is none { through_new } else { 0 }
  next = in_next_month(standing, first.tally)
  if first.tally.taken(meter) is some(taken) {
    use_is_what_flowed(standing, through_old, through_new, taken.reading)
  }

  // The first month leaves the home owing, or owed, just what the later months start with.
  prove meter.charged().tenths
      + first.tally.use_of(standing).tenths
      - meter.brought_forward
      - through_old
      - through_new
    == next.charged().tenths - next.brought_forward - still_unread
  if months.size > 1 { bills_add_up_to_the_water(next, still_unread, months[1..]) }
}
