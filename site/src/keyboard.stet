// A real keyboard does what the keypad does.
import page
import widgets/shortcuts { Command }
import ./notepad
import ./round
import ./rules/building { Building }
import ./rules/meter { Digit }
import ./situation { Situation }

type Press = digit(Digit) | erase | undo

var listener = shortcuts.Listener()

// Whether she has moved the focus by a key since she last clicked or typed. A click leaves it on a
// button too, but that isn't where she means her next Enter to go.
var has_moved_focus = false

pub fn note_click() { @has_moved_focus = false }

// A menu keeps its arrow keys to itself, so the page only hears them come up.
pub fn note_release() {
  if page.exists("[role=menu]:focus-within") { @has_moved_focus = true }
}

fn commands() -> List<Command<Press>> {
  var all = List.filled_by(10, n => Command { id: Press.digit(n), label: "Type {n}", keys: "{n}" })
  all.push(Command { id: :erase, label: "Erase", keys: "backspace" })
  all.push(Command { id: :undo, label: "Undo", keys: "mod+z" })
  all
}

pub fn press(building: Building, key: KeyEvent) {
  if key.key == "Enter" { return press_enter(building, key) }
  if key.key == "Tab" { @has_moved_focus = true }
  pressed = @listener.press(key, commands()) else return
  if pressed == :undo {
    // There's no redo, so a held key mustn't run through her readings.
    if not key.repeat { notepad.undo(building) }
    return
  }

  visit = round.visit_to(building)
  meter = visit.meter_in(building) else return
  if Situation.at(building, meter, visit.now).controls is not :pad { return }
  if pressed is :digit(digit) {
    notepad.type_digit(building, meter, digit)
  } else {
    notepad.erase(building, meter)
  }

  @has_moved_focus = false

  // A whole reading gives the focus to the Enter key. Until then, it mustn't stay on another.
  if notepad.draft_for(building, meter).reading(meter.register) is none { Window.focus("reading") }
}

// While there's a reading on the pad, Enter is for that, unless she has gone to another control.
pub fn press_enter(building: Building, key: KeyEvent) {
  meter = round.visit_to(building).meter_in(building) else return
  if @has_moved_focus or not notepad.is_begun(building, meter) { return }
  key.prevent_default()
  notepad.enter(building, meter)
}
