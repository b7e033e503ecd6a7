import icons { Icon }
import ./keyboard
import ./notepad
import ./rules/building { Building }
import ./rules/meter { Meter }

pub view Keypad(building: Building, meter: Meter) {
  <div class="keypad" role="group" aria-label="Keypad">
    for digit in [1, 2, 3, 4, 5, 6, 7, 8, 9, 0] {
      <button
        class="key"
        class.zero={digit == 0}
        on.click={
          notepad.type_digit(building, meter, digit)
          keyboard.focus_enter_if_whole(building, meter)
        }
      >
        "{digit}"
      </button>
    }
    <button class="key erase" aria-label="Erase" on.click={notepad.erase(building, meter)}>
      <Icon name={icons.delete}/>
    </button>
    if meter.register == :dials {
      <button class="key word switch" on.click={notepad.switch_input(building, meter)}>
        "Dials"
      </button>
    }
    <EnterKey class="enter" building={building} meter={meter}/>
  </div>
}

pub view EnterKey(building: Building, meter: Meter, ...button) {
  <button
    id="enter"
    class="key go"
    disabled={notepad.reading_for(building, meter) is none}
    on.click={notepad.enter(building, meter)}
    ...
  >
    "Enter"
  </button>
}
