// The form for a building of her own.
import icons { Icon }
import page
import widgets/dialog
import ./round
import ./rules/listing { Field, Listing, Refusal }

// Her text outlasts the dialog, since a stray tap outside it closes it.
var typed = Listing {}

pub view AddBuilding() {
  var is_open = false

  <button class="open" on.click={@is_open = true}><Icon name={icons.plus}/>"Add a building"</button>
  if @is_open {
    <dialog.Dialog aria-label="New building" on.close={@is_open = false}>
      <BuildingForm on.close={@is_open = false}/>
    </dialog.Dialog>
  }
}

view BuildingForm(on.close) {
  var refusal: Refusal? = none

  fn is_refused(field: Field) -> Bool { @refusal?.field == field }

  fn add() {
    names = round.buildings.map(other => other.name)
    building = @typed.to_building(page.uuid(), names) catch refused {
      @refusal = refused
      Window.scroll_into_view("refusal")
      return
    }

    round.add(building)
    @typed = Listing {}
    on.close()
  }

  <form on.submit={add()}>
    <h2>"New building"</h2>
    <label>
      {Field.building_name.title}
      <input autocomplete="off" aria-invalid={is_refused(:building_name)} value={edit @typed.name}/>
    </label>
    <label>
      {Field.allowed_gap.title}
      <input
        inputmode="decimal"
        aria-label={Field.allowed_gap.title}
        aria-describedby="gap-hint"
        aria-invalid={is_refused(:allowed_gap)}
        value={edit @typed.allowed_gap}
      />
      <small id="gap-hint">"In m³, either way"</small>
    </label>
    <label>
      {Field.meters.title}
      <textarea
        spellcheck="false"
        placeholder="Main, 01000.0, 30.0\n1A, 0100.0, 10.0"
        aria-label={Field.meters.title}
        aria-describedby="meters-hint"
        aria-invalid={is_refused(:meters)}
        value={edit @typed.meters}
      ></textarea>
      <small id="meters-hint">
        "One to a line: label, last reading with all its digits, usual monthly use. "
        "Main comes first, then the homes in walking order."
      </small>
    </label>
    if @refusal is some(refusal) { <p id="refusal" role="alert">{refusal.message()}</p> }
    <footer>
      <button type="button" on.click={on.close()}>"Cancel"</button>
      <button class="primary">"Add"</button>
    </footer>
  </form>
}
