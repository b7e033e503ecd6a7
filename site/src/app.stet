import router
import site
import widgets/dialog
import widgets/toasts
import ./keyboard
import ./keypad { EnterKey }
import ./locked { Locked }
import ./new_meter { TagForm }
import ./notepad
import ./placard { LockedKey }
import ./round
import ./rules/book { Book }
import ./rules/visit { Visit }
import ./street_screen { StreetScreen }
import ./top_bar { TopBar }
import ./visit_screen { VisitScreen }

// A basement seldom has a signal, so the page keeps a copy of itself.
const config = site.Config { base: "./", offline: site.Offline {} }

// Only the Enter key, a locked cupboard and rushing can make an entry, so no suggestion can.
claim never uses Visit.enter except [notepad.enter, Locked, LockedKey, round.hurry]
claim never uses notepad.enter except [EnterKey, keyboard.press_enter]

// Nor can one change a meter, which only the form for a fitter's tag does.
claim never uses Visit.replace_meter except [TagForm]

// Nor can one take an entry away, which only the top bar and Ctrl+Z do.
claim never uses Visit.undo except [TopBar, keyboard.press]
claim never uses Visit.start_over except [TopBar]

// A wild final reading can't be corrected once its month is closed, so it's never saved unasked.
claim never uses Visit.replace_meter except [round.replace_meter]

claim before round.replace_meter(_, meter, replacement) {
  meter.could_end_at(replacement.final) or dialog.confirm returned true
}

// These are the steps that can't be undone.
claim before round.clear() { dialog.confirm returned true }
claim before round.remove(_) { dialog.confirm returned true }
claim before round.close_month(_, _) { dialog.confirm returned true }
claim never uses Book.close_month except [round.close_month]

// The building is in the query, so that any host of plain files can serve every address.
live building = round.buildings.first_where(other => router.query("building") == other.id)

// Her own buildings take a moment to load, and the street mustn't flash by on the way to one.
live awaits_building = round.is_loading and router.query("building") is not none

view Page() {
  <div
    class="app dark"
    on.keydown={if @building is some(building) { keyboard.press(building, event) }}
    on.keyup={keyboard.note_release()}
    on.pointerdown={keyboard.note_click()}
  >
    if @building is some(building) {
      <VisitScreen key={building.id} building={building}/>
    } else if not @awaits_building {
      <StreetScreen/>
    }
    <dialog.ConfirmDialog/>
    <toasts.ToastList/>
  </div>
}
