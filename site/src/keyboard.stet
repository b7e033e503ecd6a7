// A real keyboard does what the keypad does.
import widgets/shortcuts { Command }
import ./basement
import ./notepad
import ./round
import ./rules/building { Building }
import ./rules/meter { Digit }
import ./street

type Press = digit(Digit) | erase | undo

var listener = shortcuts.Listener()

fn commands() -> List<Command<Press>> {
  var all = List.filled_by(10, n => Command { id: Press.digit(n), label: "Type {n}", keys: "{n}" })
  all.push(Command { id: :erase, label: "Erase", keys: "backspace" })
  all.push(Command { id: :undo, label: "Undo", keys: "mod+z" })
  all
}

pub fn press(building: Building, key: KeyEvent) {
  pressed = @listener.press(key, commands()) else return
  if pressed == :undo {
    // There's no redo, so a held key mustn't run through her readings.
    if not key.repeat { notepad.undo(building) }
    return
  }

  meter = round.visit_to(building).meter_in(building) else return
  if street.is_made_up(building) and basement.look_at(building, meter).reading is none { return }
  if pressed is :digit(digit) {
    notepad.type_digit(building, meter, digit)
  } else {
    notepad.erase(building, meter)
  }
}
