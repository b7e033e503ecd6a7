// Four hands to drag until they match the meter's.
import ./dial_face { DialFace }
import ./keypad { EnterKey }
import ./notepad
import ./rules/building { Building }
import ./rules/dials
import ./rules/draft { Draft }
import ./rules/meter { Meter }

pub view DialPad(building: Building, meter: Meter) {
  var grip: Grip? = none

  <div class="dial-pad">
    <div class="dials">
      for place in 0..4 {
        <Dial building={building} meter={meter} place={place} grip={edit @grip}/>
      }
    </div>
    <p>"Leave a hand between numbers if that’s where you see it."</p>
    <div class="keys">
      <button class="key word" on.click={notepad.switch_input(building, meter)}>"Keys"</button>
      <button class="key word" on.click={notepad.erase(building, meter)}>"Reset"</button>
      <EnterKey class="enter" building={building} meter={meter}/>
    </div>
  </div>
}

// One hand is held at a time. The draft goes back to `before` if the drag is interrupted.
data Grip { pointer: Int, place: Int, before: Draft }

view Dial(building: Building, meter: Meter, place: Int, edit grip: Grip?) {
  live setting = notepad.draft_for(building, meter).hands()[place]
  live hand = @setting else 0
  live is_held = @grip?.place == place

  fn follow(pointer: PointerEvent) {
    if not @is_held or @grip?.pointer != pointer.id { return }
    (right, up) = (pointer.x - pointer.width / 2.0, pointer.height / 2.0 - pointer.y)
    notepad.turn_hand(building, meter, place, dials.hand_toward(place, right, up))
  }

  fn let_go(pointer: PointerEvent) -> Grip? {
    if @grip?.pointer == pointer.id { @grip.take() } else { none }
  }

  <div
    class="knob"
    class.unset={@setting is none}
    class.held={@is_held}
    role="slider"
    tabindex="0"
    aria-label={dials.names[place]}
    aria-valuemin="0"
    aria-valuemax="9.9"
    aria-valuenow={F64(@hand) / 10.0}
    aria-valuetext={if @setting is none { "Not set" }}
    on.pointerdown={
      if event.button != 0 or @grip is not none { return }
      @grip = Grip { pointer: event.id, place, before: notepad.draft_for(building, meter) }
      follow(event)
    }
    on.pointermove={follow(event)}
    on.pointerup={_ = let_go(event)}
    on.pointercancel={
      if let_go(event) is some(lost) { notepad.write(building, meter, lost.before) }
    }
    on.keydown={
      step = key_step(event.key) else return
      event.prevent_default()
      notepad.turn_hand(building, meter, place, (@hand + step).floor_mod(100))
    }
  >
    <svg viewBox="-40 -40 80 80" aria-hidden="true"><DialFace place={place} hand={@hand}/></svg>
    // The thumb covers the dial that it's turning, so a copy floats above it.
    if @is_held {
      <svg class="loupe" viewBox="-40 -40 80 80" aria-hidden="true">
        <DialFace place={place} hand={@hand}/>
      </svg>
    }
  </div>
}

table key_step(key: Str) -> Int? {
  "ArrowUp" or "ArrowRight"  => 2
  "ArrowDown" or "ArrowLeft" => -2
  "PageUp"                   => 10
  "PageDown"                 => -10
  else                       => none
}
