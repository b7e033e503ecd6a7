// The words and lamp colors that the page uses for what the rules find.
import ./rules/meter { Meter }
import ./rules/tally { Tally }
import ./rules/verdict { Verdict }

pub table headline(verdict: Verdict) -> Str {
  :unfinished    => "Not finished"
  :balanced      => "Balanced"
  :recheck(_)    => "Recheck needed"
  :possible_leak => "Possible leak"
  :overcount     => "Possible meter fault"
}

pub table tone(verdict: Verdict) -> Literal {
  :unfinished                  => "verdict-unfinished"
  :balanced                    => "verdict-balanced"
  :recheck(_)                  => "verdict-recheck"
  :possible_leak or :overcount => "verdict-alarm"
}

// The mark tells the lamps apart for someone who can't see their colors.
pub table Status | mark: Str {
  unread         | ""
  read           | ""
  unusual        | "!"
  corrected      | "±"
  confirmed      | "✓"
  estimated      | "≈"
}

pub fn status(meter: Meter, tally: Tally) -> Status {
  if not tally.has(meter) { return :unread }
  taken = tally.taken(meter) else return :estimated
  if taken.is_confirmed { return :confirmed }
  if not meter.is_ordinary_at(taken.reading) { return :unusual }
  if taken.reading == taken.first_reading { :read } else { :corrected }
}
