// A real keyboard does what the keypad does. All that decides where its Enter goes is in this file,
// and `press_enter` has the rule. A dialog keeps its keys to itself, so none of them gets here.
import page
import widgets/shortcuts { Command }
import ./notepad
import ./round
import ./rules/building { Building }
import ./rules/meter { Digit, Meter }
import ./situation { Situation }

type Press = digit(Digit) | erase | undo

var listener = shortcuts.Listener()

// Whether she has moved the focus by a key since she last clicked or typed. A click leaves it on a
// button too, but that isn't where she means her next Enter to go.
var has_moved_focus = false

pub fn note_click() { @has_moved_focus = false }

// A menu keeps its arrow keys to itself, so the page only hears them come up.
pub fn note_release() {
  if page.exists("[role=menu]:focus-within") { @has_moved_focus = true }
}

fn commands() -> List<Command<Press>> {
  var all = List.filled_by(10, n => Command { id: Press.digit(n), label: "Type {n}", keys: "{n}" })
  all.push(Command { id: :erase, label: "Erase", keys: "backspace" })
  all.push(Command { id: :undo, label: "Undo", keys: "mod+z" })
  all
}

pub fn press(building: Building, key: KeyEvent) {
  if key.key == "Enter" { return press_enter(building, key) }
  if key.key == "Tab" { @has_moved_focus = true }
  pressed = @listener.press(key, commands()) else return
  if pressed == :undo {
    // There's no redo, so a held key mustn't run through her readings.
    if not key.repeat { notepad.undo(building) }
    return
  }

  visit = round.visit_to(building)
  meter = visit.meter_in(building) else return
  if Situation.at(building, meter, visit.now).controls is not :pad { return }
  if pressed is :digit(digit) {
    notepad.type_digit(building, meter, digit)
  } else {
    notepad.erase(building, meter)
  }

  // Typing takes the focus from whatever she had clicked or tabbed to.
  @has_moved_focus = false
  Window.focus(if notepad.reading_for(building, meter) is none { "reading" } else { "enter" })
}

// The pad takes Enter while it has a reading, whole or not, unless she has gone by a key to a
// control that has a use for Enter. In every other case, the browser presses the focused control.
pub fn press_enter(building: Building, key: KeyEvent) {
  meter = round.visit_to(building).meter_in(building) else return
  if not notepad.is_begun(building, meter) { return }
  is_plain_enter_at_dial = not key.shift and page.exists("[role=slider]:focus")
  if @has_moved_focus and not is_plain_enter_at_dial { return }
  key.prevent_default()
  notepad.enter(building, meter)
}

// She may be pressing the keypad's digits by Tab and Enter. After the last, her next Enter then
// presses the Enter key, and not that digit again.
pub fn focus_enter_if_whole(building: Building, meter: Meter) {
  if notepad.reading_for(building, meter) is not none { Window.focus("enter") }
}
