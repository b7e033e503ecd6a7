// Her own buildings and the visits on this round, which are saved in the browser after every step.
import json { Json }
import storage
import ./rules/backlog { Backlog }
import ./rules/book { Book }
import ./rules/building { Building }
import ./rules/visit { Finding, Visit }
import ./rules/meter { Meter, Replacement }
import ./rules/tally { Tally }
import ./basement
import ./report
import ./shelf { shelf }
import ./street

data Saved {
  visits: Map<Text, Visit> = Map(),
  // This round replaced one that couldn't be read, and she hasn't dismissed the notice of that.
  has_loss_notice: Bool = false,
}

Saved is Json

// Earlier releases kept the round here, and one that was begun in them carries on.
live earlier = storage.slot("round", Saved {}, shows_notice: false)

// Only this area outlasts a browser that's killed. The usual notice of a failed save would cover
// the keypad, so the screen has its own.
live saved = storage.slot("round", @earlier.value, area: :unsent, shows_notice: false)

// Once a save has failed, that slot stops following other tabs. This one never saves, or stops.
live followed = storage.slot("round", @earlier.value, area: :unsent, on.outside_change: catch_up())
var backlog = Backlog<Visit>()

// Another tab's save has replaced this one's unsaved entries, and she hasn't dismissed the notice.
pub var has_drop_notice = false

// Each of her buildings is saved by itself, with its visit. So neither a damaged round nor an
// earlier release's tab can lose one, and they needn't fit in a slot.
live books = shelf(on.drop: @has_drop_notice = true)
pub live is_loading = @books.is_loading
pub live has_unreadable_building = @books.has_unreadable

pub live has_save_failed =
  (@saved.has_failed and not @backlog.is_all_dropped()) or @books.has_failed

live positioned = @books.all.map((_, book) => (book.position, book.standing()))
pub live buildings = @positioned.sorted_by(one => one.0).map(one => one.1) + street.buildings

// While saves fail, the text stays unreadable, but `found` has the round that she has begun since.
live is_unreadable = @saved.found is none and (@saved.is_unreadable or @earlier.is_unreadable)

live current = if @is_unreadable {
  Saved { has_loss_notice: true }
} else if @saved.has_failed {
  Saved {
    visits: @backlog.over(@stored_visits),
    has_loss_notice: @saved.value.has_loss_notice and (@followed.found?.has_loss_notice else true),
  }
} else {
  @saved.value
}

live stored_visits: Map<Text, Visit> = if @followed.is_unreadable and @followed.found is none {
  Map()
} else {
  @followed.value.visits
}

pub live has_loss_notice = @current.has_loss_notice

pub live has_begun =
  not @current.visits.is_empty() or @books.all.any((_, book) => book.visit.can_undo())

pub fn visit_to(building: Building) -> Visit {
  if @books.all.get(building.id) is some(book) { return book.visit }
  @current.visits.get(building.id) else Visit()
}

// A made-up building has just the one month, with no number.
pub fn month_of(building: Building) -> Int? {
  @books.all.get(building.id).map(book => book.month())
}

pub fn reports_of(building: Building) -> List<Text> { @books.all.get(building.id)?.reports else [] }

// Closes nothing if another tab has changed the month since she saw it as `seen`.
pub fn close_month(building: Building, seen: Tally) -> Bool {
  var book = @books.all.get(building.id) else return false
  if book.standing() != building or book.visit.now.tally != seen { return false }
  if not book.close_month(report.write(building, seen)) { return false }
  @books.set(building.id, book)
  true
}

pub fn add(building: Building) {
  last = @positioned.map(one => one.0).max() else 0
  @books.set(building.id, Book(last + 1, building))
}

pub fn remove(building: Building) { @books.set(building.id, none) }

// Unreadable text is only set aside once she acts, since a later release's tab may be using it.
fn change_round(change: pure fn(edit Saved)) {
  before = copy @current
  if @saved.has_failed {
    var after = copy before
    change(edit after)
    note_unsaved(before, after)
    @saved.set(Saved { ..after, visits: @current.visits })
    return
  }

  if @is_unreadable { @saved.set(@current) }
  @saved.change(it => change(edit it))
  @backlog = Backlog()
  if @saved.has_failed { note_unsaved(before, @saved.value) }
}

fn note_unsaved(before: Saved, after: Saved) {
  for building in street.buildings {
    (was, now) = (copy before.visits.get(building.id), copy after.visits.get(building.id))
    if now != was { @backlog.note(building.id, was, now) }
  }

  // A tab that was frozen hasn't heard of other tabs' saves.
  @followed.read_again()
  catch_up()
}

fn catch_up() {
  if not @saved.has_failed { return }
  for id in @backlog.ids() {
    if @backlog.meet(id, @stored_visits.get(id)) { @has_drop_notice = true }
  }
}

pub fn dismiss_drop_notice() { @has_drop_notice = false }

pub fn dismiss_loss_notice() { change_round(it => it.has_loss_notice = false) }

fn change_visit(building: Building, change: pure fn(edit Visit)) {
  if street.is_made_up(building) {
    change_round(it => change(edit it.visits.get_or_insert(building.id, Visit())))
  } else {
    @books.change(building.id, book => change(edit book.visit))
  }
}

pub fn enter(building: Building, findings: [Finding]) {
  change_visit(building, visit => visit.enter(building, findings))
}

// Changes nothing if another tab has read or changed the meter since she saw it.
pub fn replace_meter(building: Building, meter: Meter, replacement: Replacement) -> Bool {
  book = @books.all.get(building.id) else return false
  if book.standing().meter(meter.label) != meter { return false }
  if not book.visit.now.tally.can_replace(meter) { return false }
  change_visit(building, visit => visit.replace_meter(meter, replacement))
  true
}

pub fn undo(building: Building) { change_visit(building, visit => visit.undo()) }

pub fn go_to(building: Building, meter: Meter) {
  change_visit(building, visit => visit.go_to(meter))
}

pub fn show_result(building: Building) { change_visit(building, visit => visit.show_result()) }

pub fn start_walk(building: Building, stops: List<Text>) {
  change_visit(building, visit => visit.start_walk(stops))
}

pub fn start_over(building: Building) { change_visit(building, visit => visit.start_over()) }

pub fn hurry(building: Building) {
  change_visit(building, visit => {
    findings = basement.hurried_findings(building, visit.now.tally)
    visit.enter(building, findings)
  })
}

pub fn clear() {
  @earlier.set(Saved {})
  change_round(it => it = Saved {})
  for id in @books.all.keys() { @books.change(id, book => book.visit = Visit()) }
}
