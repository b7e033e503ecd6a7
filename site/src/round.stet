// The buildings on her round, and the steps that she can take in them. Each step is saved at once,
// by shelf.stet in her own buildings, and by made_up_shelf.stet in the others.
import ./rules/book { Book }
import ./rules/building { Building }
import ./rules/visit { Finding, Visit }
import ./rules/meter { Meter, Reading, Replacement }
import ./rules/tally { Tally }
import ./basement
import ./made_up_shelf { made_up_shelf }
import ./report
import ./shelf { shelf }
import ./street

// Another tab's save has replaced this one's unsaved entries, and she hasn't dismissed the notice.
pub var has_drop_notice = false

live made_up_visits = made_up_shelf(on.drop: @has_drop_notice = true)

// Each of her buildings is saved by itself, with its visit. So neither a damaged round nor an
// earlier release's tab can lose one, and they needn't fit in a slot.
live books = shelf(on.drop: @has_drop_notice = true)

pub live is_loading = @books.is_loading
pub live has_unreadable_building = @books.has_unreadable
pub live has_loss_notice = @made_up_visits.has_loss_notice
pub live has_save_failed = @made_up_visits.has_failed or @books.has_failed

live positioned = @books.all.map((_, book) => (book.position, book.standing()))
pub live buildings = @positioned.sorted_by(one => one.0).map(one => one.1) + street.buildings

pub live has_begun =
  not @made_up_visits.all.is_empty() or @books.all.any((_, book) => book.visit.can_undo())

pub fn visit_to(building: Building) -> Visit {
  if @books.all.get(building.id) is some(book) { return book.visit }
  @made_up_visits.all.get(building.id) else Visit()
}

// A made-up building has just the one month, with no number.
pub fn month_of(building: Building) -> Int? {
  @books.all.get(building.id).map(book => book.month())
}

pub fn reports_of(building: Building) -> List<Text> { @books.all.get(building.id)?.reports else [] }

// Closes nothing if another tab has changed the month since she saw it as `seen`.
pub fn close_month(building: Building, seen: Tally) -> Bool {
  var book = @books.all.get(building.id) else return false
  if book.standing() != building or book.visit.now.tally != seen { return false }
  if not book.close_month(report.write(building, seen)) { return false }
  @books.set(building.id, book)
  true
}

pub fn add(building: Building) {
  last = @positioned.map(one => one.0).max() else 0
  @books.set(building.id, Book(last + 1, building))
}

pub fn remove(building: Building) { @books.set(building.id, none) }

pub fn dismiss_drop_notice() { @has_drop_notice = false }

pub fn dismiss_loss_notice() { @made_up_visits.dismiss_loss_notice() }

fn change_visit(building: Building, change: pure fn(edit Visit)) {
  if street.is_made_up(building) {
    @made_up_visits.change(building.id, change)
  } else {
    @books.change(building.id, book => change(edit book.visit))
  }
}

pub fn enter(building: Building, meter: Meter, reading: Reading) {
  change_visit(building, visit => visit.enter(building, [Finding { meter, reading }]))
}

pub fn estimate(building: Building, meter: Meter) {
  change_visit(building, visit => visit.enter(building, [Finding { meter, reading: none }]))
}

// Changes nothing if another tab has read or changed the meter since she saw it.
pub fn replace_meter(building: Building, meter: Meter, replacement: Replacement) -> Bool {
  book = @books.all.get(building.id) else return false
  if book.standing().meter(meter.label) != meter { return false }
  if not book.visit.now.tally.can_replace(meter) { return false }
  change_visit(building, visit => visit.replace_meter(meter, replacement))
  true
}

pub fn undo(building: Building) { change_visit(building, visit => visit.undo()) }

pub fn go_to(building: Building, meter: Meter) {
  change_visit(building, visit => visit.go_to(meter))
}

pub fn show_result(building: Building) { change_visit(building, visit => visit.show_result()) }

pub fn start_walk(building: Building, stops: List<Text>) {
  change_visit(building, visit => visit.start_walk(stops))
}

pub fn start_over(building: Building) { change_visit(building, visit => visit.start_over()) }

pub fn hurry(building: Building) {
  change_visit(building, visit => {
    findings = basement.hurried_findings(building, visit.now.tally)
    visit.enter(building, findings)
  })
}

pub fn clear() {
  @made_up_visits.clear()
  for id in @books.all.keys() { @books.change(id, book => book.visit = Visit()) }
}
