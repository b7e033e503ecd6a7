// The visits on this round, which are saved in the browser after every step.
import json { Json }
import storage
import ./rules/building { Building }
import ./rules/visit { Finding, Visit }
import ./rules/meter { Meter }
import ./basement

data Saved {
  visits: Map<Text, Visit> = Map(),
  // This round replaced one that couldn't be read, and she hasn't dismissed the notice of that.
  has_loss_notice: Bool = false,
}

Saved is Json

// Earlier releases kept the round here, and one that was begun in them carries on.
live earlier = storage.slot("round", Saved {}, shows_notice: false)

// Only this area outlasts a browser that's killed. The usual notice of a failed save would cover
// the keypad, so the screen has its own.
live saved = storage.slot("round", @earlier.value, area: :unsent, shows_notice: false)
pub live has_save_failed = @saved.has_failed

// While saves fail, the text stays unreadable, but `found` has the round that she has begun since.
live is_unreadable = @saved.found is none and (@saved.is_unreadable or @earlier.is_unreadable)
live current = if @is_unreadable { Saved { has_loss_notice: true } } else { @saved.value }
pub live has_loss_notice = @current.has_loss_notice
pub live has_begun = not @current.visits.is_empty()

pub fn visit_to(building: Building) -> Visit { @current.visits.get(building.id) else Visit() }

// Unreadable text is only set aside once she acts, since a later release's tab may be using it.
fn change_round(change: pure fn(edit Saved)) {
  if @is_unreadable { @saved.set(@current) }
  @saved.change(it => change(edit it))
}

pub fn dismiss_loss_notice() { change_round(it => it.has_loss_notice = false) }

fn change_visit(building: Building, change: pure fn(edit Visit)) {
  change_round(it => change(edit it.visits.get_or_insert(building.id, Visit())))
}

pub fn enter(building: Building, findings: [Finding]) {
  change_visit(building, visit => visit.enter(building, findings))
}

pub fn undo(building: Building) { change_visit(building, visit => visit.undo()) }

pub fn go_to(building: Building, meter: Meter) {
  change_visit(building, visit => visit.go_to(meter))
}

pub fn show_result(building: Building) { change_visit(building, visit => visit.show_result()) }

pub fn start_walk(building: Building, stops: List<Text>) {
  change_visit(building, visit => visit.start_walk(stops))
}

pub fn start_over(building: Building) { change_visit(building, visit => visit.start_over()) }

pub fn hurry(building: Building) {
  change_visit(building, visit => {
    findings = basement.hurried_findings(building, visit.now.tally)
    visit.enter(building, findings)
  })
}

pub fn clear() {
  @earlier.set(Saved {})
  @saved.set(Saved {})
}
