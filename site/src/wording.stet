// The words and lamp colors that the page uses for what the rules find.
import ./rules/amount { Amount }
import ./rules/building { Building }
import ./rules/meter { Meter }
import ./rules/tally { Tally, Totals }
import ./rules/verdict { Verdict }

pub table headline(verdict: Verdict) -> Str {
  :unfinished    => "Not finished"
  :balanced      => "Balanced"
  :recheck(_)    => "Recheck needed"
  :possible_leak => "Possible leak"
  :overcount     => "Possible meter fault"
}

pub table tone(verdict: Verdict) -> Literal {
  :unfinished                  => "verdict-unfinished"
  :balanced                    => "verdict-balanced"
  :recheck(_)                  => "verdict-recheck"
  :possible_leak or :overcount => "verdict-alarm"
}

// The mark tells the lamps apart for someone who can't see their colors.
pub table Status | mark: Str {
  unread         | ""
  read           | ""
  unusual        | "!"
  corrected      | "±"
  confirmed      | "✓"
  estimated      | "≈"
}

pub fn status(meter: Meter, tally: Tally) -> Status {
  if not tally.has(meter) { return :unread }
  taken = tally.taken(meter) else return :estimated
  if taken.is_confirmed { return :confirmed }
  if not meter.is_ordinary_at(taken.reading) { return :unusual }
  if taken.reading == taken.first_reading { :read } else { :corrected }
}

pub fn last_reading(meter: Meter) -> Text {
  start = meter.register.show(meter.start)
  if meter.replaced is none { start } else { "new {start}" }
}

pub fn entry(meter: Meter, tally: Tally) -> Text {
  if tally.taken(meter) is some(taken) { return meter.register.show(taken.reading) }
  if tally.has(meter) { "locked" } else { "–" }
}

pub fn advice(verdict: Verdict, totals: Totals) -> Text {
  size = totals.gap.abs().with_unit()
  finding = if totals.gap.tenths < 0 {
    "The homes add up to {size} more than came in"
  } else {
    "{size} came in that no home accounts for"
  }

  match verdict {
    :unfinished => "Some meters have no entry yet."
    :balanced => "The gap of {totals.gap.with_unit()} is within what’s allowed."
    :recheck(_) if totals.is_within_tolerance() =>
      "The gap of {totals.gap.with_unit()} is fine, but a slip could be hiding a leak. Look again."
    :recheck(_) =>
      "{finding}. Look again before you go. Once the gap closes, only doubtful stops remain."
    :possible_leak => "{finding}, even after rechecking. Have the shared pipes inspected."
    :overcount =>
      "{finding}, even after rechecking. No leak can do that, so have the meters tested."
  }
}

// What the office should know about particular meters.
pub fn remarks(building: Building, tally: Tally) -> List<Text> {
  building.meters()
    .flat_map(meter => remarks_on(meter, tally).map(words => "{meter.label} {words}."))
}

fn remarks_on(meter: Meter, tally: Tally) -> List<Text> {
  if not tally.has(meter) { return [] }
  used = tally.use_of(meter).with_unit()
  carried = Amount.measured(meter.old_meter_water()).with_unit()
  var found = List<Text>()
  if meter.brought_forward != 0 {
    earlier = Amount.measured(meter.brought_forward).with_unit()
    found.push("has {earlier} brought forward from an earlier meter, to count in its catch-up")
  }

  if meter.old_meter_water() < 0 {
    behind = Amount.measured(-meter.old_meter_water()).with_unit()
    found.push("had an old meter whose final reading is {behind} behind its last")
  }

  if not meter.estimates.is_empty() { found.push(already_charged(meter, tally)) }
  taken = tally.taken(meter) else {
    found.push("was locked, so {used} is an estimate, and the gap rests on it")
    if meter.replaced is not none {
      found.push("has a new meter, and {carried} from the old one will count in its catch-up")
    }

    return found
  }

  if taken.reading != taken.first_reading {
    (from, to) = (meter.register.show(taken.first_reading), meter.register.show(taken.reading))
    found.push("was corrected from {from} to {to}")
  }

  if taken.is_confirmed { found.push("read the same twice") }
  if meter.rolls_over_at(taken.reading) {
    found.push("is below its last reading, which counts as a rollover")
  }

  if meter.is_behind_at(taken.reading) {
    behind = Amount.measured(-meter.present_meter_water(taken.reading)).with_unit()
    mark = if meter.replaced is none { "last" } else { "new meter’s first" }
    found.push("is {behind} behind its {mark} reading")
  }

  if meter.replaced is not none {
    found.push("has a new meter, and its use includes {carried} from the old one")
  }

  // A catch-up's credit is given above, with what was already charged.
  if meter.use_at(taken.reading) < 0 and meter.estimates.is_empty() {
    found.push("has a credit of {tally.use_of(meter).abs().with_unit()}")
  }

  if not meter.is_ordinary_at(taken.reading) { found.push("used {used}, which is far from usual") }
  found
}

fn already_charged(meter: Meter, tally: Tally) -> Text {
  charged = "was already charged {meter.charged().with_unit()} since its last reading"
  taken = tally.taken(meter) else return charged
  counted = Amount.measured(meter.total_water(taken.reading)).with_unit()
  used = tally.use_of(meter)
  outcome = if used.tenths < 0 { "it has a credit of" } else { "its use is" }
  "{charged}, and counted {counted}, so {outcome} {used.abs().with_unit()}"
}
