// The key and the form for a meter of hers that has been replaced.
import widgets/dialog
import ./notepad
import ./round
import ./rules/building { Building }
import ./rules/listing { Field, FittersTag, Refusal }
import ./rules/meter { Meter }

pub view NewMeterKey(building: Building, meter: Meter) {
  var is_open = false

  <button class="key word" on.click={@is_open = true}>"New meter"</button>
  if @is_open {
    <dialog.Dialog aria-label="New meter at {meter.label}" on.close={@is_open = false}>
      <TagForm building={building} meter={meter} on.close={@is_open = false}/>
    </dialog.Dialog>
  }
}

pub view TagForm(building: Building, meter: Meter, on.close) {
  var typed = FittersTag.of(meter)
  var refusal: Refusal? = none

  fn save() {
    replacement = @typed.to_replacement(meter) catch refused {
      @refusal = refused
      Window.scroll_into_view("refusal")
      return
    }

    notepad.clear()
    round.replace_meter(building, meter, replacement)
    on.close()
  }

  <form on.submit={save()}>
    <h2>"New meter at {meter.label}"</h2>
    <Figure field={:final_reading} refusal={@refusal} text={edit @typed.final}>
      "All {meter.old_register().digit_count} digits, with a point before the last"
    </Figure>
    <Figure field={:first_reading} refusal={@refusal} text={edit @typed.first}>
      "4 (dials), 5 or 6 digits, with a point before the last"
    </Figure>
    if @refusal is some(refusal) { <p id="refusal" role="alert">{refusal.message()}</p> }
    <footer>
      <button type="button" on.click={on.close()}>"Cancel"</button>
      <button class="primary">"Save"</button>
    </footer>
  </form>
}

// This doesn't ask for a phone's decimal keys, which in some countries have a comma and no point.
view Figure(field: Field, refusal: Refusal?, edit text: Text, children: view()) {
  <label>
    {field.title}
    <input
      autocomplete="off"
      aria-label={field.title}
      aria-describedby="hint-{field.name}"
      aria-invalid={refusal?.field == field}
      value={edit @text}
    />
    <small id="hint-{field.name}">children()</small>
  </label>
}
