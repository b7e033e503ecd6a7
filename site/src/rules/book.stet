// All that's kept about one of her own buildings, from month to month.
import json { Json }
import ./building { Building }
import ./meter { Meter, Replacement }
import ./tally { Tally }
import ./verdict { judge }
import ./visit { Visit }

pub type Book {
  // Her buildings are listed in the order that she added them.
  pub readonly position: Int,
  // This has the meters as they stood when the open month began.
  pub readonly building: Building,
  pub visit: Visit,
  // Each closed month's report, from month 1. They're kept as text, so that no later wording or
  // rule can change one.
  pub readonly reports: List<Text>,
}

pub Book is Json

pub fn Book.new(position: Int, take building: Building) -> Book {
  Book { position, building, visit: Visit(), reports: [] }
}

pub fn Book.month(self) -> Int { @reports.size + 1 }

// The building with this month's new meters in place, which is the one that she reads.
pub fn Book.standing(self) -> Building {
  // Each new meter stands in for the one that began the month, so a correction leaves no trace.
  claim result.homes.size == @building.homes.size
  claim every i, meter in @building.meters() {
    result.meters()[i] == fitted(meter, @visit.now.replacements.get(meter.label))
  }

  claim result.id == @building.id
    and result.name == @building.name
    and result.tolerance == @building.tolerance

  replacements = @visit.now.replacements
  main = fitted(@building.main, replacements.get(@building.main.label))
  homes = @building.homes.map(home => fitted(home, replacements.get(home.label)))
  Building { ..@building, main, homes }
}

pub fn fitted(meter: Meter, replacement: Replacement?) -> Meter {
  meter.replaced_by(replacement else return meter)
}

// Returns false if the month isn't ready to close.
pub fn Book.close_month(edit self, report: Str) -> Bool {
  spec tally = old @visit.now.tally
  claim result == (judge(old @standing(), tally) is :balanced | :possible_leak | :overcount)
  claim if not result { identical(self, old self) }

  // The report goes under this month's number, and no earlier one changes.
  claim if result {
    @month() == old @month() + 1 and @reports[old @month() - 1] == report
  }

  claim every i, earlier in old @reports { @reports.get(i) == earlier }

  // The next month starts unread, with no undo steps, and each meter goes on into it.
  claim if result {
    @visit.now.tally.entries.is_empty() and not @visit.can_undo()
  }

  claim if result { follows(@building, old @standing(), tally) }

  // The old meters are done with.
  claim if result {
    @visit.now.replacements.is_empty()
      and every meter in @building.meters() { meter.replaced is none }
  }

  ended = copy @visit.now.tally
  standing = @standing()
  if not judge(standing, ended).is_final() { return false }
  main = in_next_month(standing.main, ended)
  homes = standing.homes.map(home => in_next_month(home, ended))
  @building = Building { ..standing, main, homes }
  @visit = Visit()
  @reports.push(report)
  true
}

spec fn follows(next: Building, closed: Building, tally: Tally) -> Bool {
  next.id == closed.id
    and next.name == closed.name
    and next.tolerance == closed.tolerance
    and next.main == in_next_month(closed.main, tally)
    and next.homes.size == closed.homes.size
    and every i, home in closed.homes { next.homes[i] == in_next_month(home, tally) }
}

// The meter as the next month finds it.
pub fn in_next_month(meter: Meter, tally: Tally) -> Meter {
  claim result.label == meter.label and result.register == meter.register
  claim result.replaced is none
  spec billed = tally.use_of(meter)
  claim if tally.taken(meter) is some(read) {
    result.start == read.reading and result.estimates.is_empty() and result.brought_forward == 0
  } else {
    result.start == meter.start
      and result.brought_forward == meter.brought_forward + meter.old_meter_water()
      and result.estimates.size == meter.estimates.size + 1
      and result.charged().tenths == meter.charged().tenths + billed.tenths
  }

  // No estimate ever feeds the next one.
  claim if billed.is_estimated { result.history == meter.history }

  // Nor does a credit.
  claim if billed.tenths < 0 { result.history == meter.history }
  claim if tally.has(meter) and not billed.is_estimated and billed.tenths >= 0 {
    result.history[4] == billed.tenths
      and every i in 0..4 { result.history[i] == meter.history[i + 1] }
  }

  used = tally.use_of(meter)
  taken = tally.taken(meter) else return Meter {
    ..meter,
    replaced: none,
    estimates: meter.estimates + [u32(used.tenths)],
    brought_forward: meter.brought_forward + meter.old_meter_water(),
  }

  [_, second, third, fourth, fifth] = meter.history
  history = if used.is_estimated or used.tenths < 0 {
    meter.history
  } else {
    [second, third, fourth, fifth, u32(used.tenths)]
  }

  Meter {
    ..meter,
    start: taken.reading,
    history,
    replaced: none,
    estimates: [],
    brought_forward: 0,
  }
}
