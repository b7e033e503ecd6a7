// The words and lamp colors that the page uses for what the rules find.
import ./rules/meter { Meter }
import ./rules/tally { Tally, Totals }
import ./rules/verdict { Verdict }

pub table headline(verdict: Verdict) -> Str {
  :unfinished    => "Not finished"
  :balanced      => "Balanced"
  :recheck(_)    => "Recheck needed"
  :possible_leak => "Possible leak"
  :overcount     => "Possible meter fault"
}

pub table tone(verdict: Verdict) -> Literal {
  :unfinished                  => "verdict-unfinished"
  :balanced                    => "verdict-balanced"
  :recheck(_)                  => "verdict-recheck"
  :possible_leak or :overcount => "verdict-alarm"
}

// The mark tells the lamps apart for someone who can't see their colors.
pub table Status | mark: Str {
  unread         | ""
  read           | ""
  unusual        | "!"
  corrected      | "±"
  confirmed      | "✓"
  estimated      | "≈"
}

pub fn status(meter: Meter, tally: Tally) -> Status {
  if not tally.has(meter) { return :unread }
  taken = tally.taken(meter) else return :estimated
  if taken.is_confirmed { return :confirmed }
  if not meter.is_ordinary_at(taken.reading) { return :unusual }
  if taken.reading == taken.first_reading { :read } else { :corrected }
}

pub fn last_reading(meter: Meter) -> Text {
  start = meter.register.show(meter.start)
  if meter.replaced is none { start } else { "new {start}" }
}

pub fn entry(meter: Meter, tally: Tally) -> Text {
  if tally.taken(meter) is some(taken) { return meter.register.show(taken.reading) }
  if tally.has(meter) { "locked" } else { "–" }
}

pub fn advice(verdict: Verdict, totals: Totals) -> Text {
  size = totals.gap.abs().with_unit()
  finding = if totals.gap.tenths < 0 {
    "The homes add up to {size} more than came in"
  } else {
    "{size} came in that no home accounts for"
  }

  match verdict {
    :unfinished => "Some meters have no entry yet."
    :balanced => "The gap of {totals.gap.with_unit()} is within what’s allowed."
    :recheck(_) if totals.is_within_tolerance() =>
      "The gap of {totals.gap.with_unit()} is fine, but a slip could be hiding a leak. Look again."
    :recheck(_) =>
      "{finding}. Look again before you go. Once the gap closes, only doubtful stops remain."
    :possible_leak => "{finding}, even after rechecking. Have the shared pipes inspected."
    :overcount =>
      "{finding}, even after rechecking. No leak can do that, so have the meters tested."
  }
}
