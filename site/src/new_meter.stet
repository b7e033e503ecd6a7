// The key and the form for a meter of hers that has been replaced.
import widgets/dialog
import widgets/toasts
import ./notepad
import ./round
import ./rules/amount { Amount }
import ./rules/building { Building }
import ./rules/listing { Field, FittersTag, Refusal }
import ./rules/meter { Meter, Reading }

pub view NewMeterKey(building: Building, meter: Meter) {
  var is_open = false

  <button class="key word" on.click={@is_open = true}>"New meter"</button>
  if @is_open {
    <dialog.Dialog aria-label="New meter at {meter.label}" on.close={@is_open = false}>
      <TagForm building={building} meter={meter} on.close={@is_open = false}/>
    </dialog.Dialog>
  }
}

pub view TagForm(building: Building, meter: Meter, on.close) {
  var typed = FittersTag.of(meter)
  var refusal: Refusal? = none

  action save() {
    skip if running

    replacement = @typed.to_replacement(meter) catch refused {
      @refusal = refused
      Window.scroll_into_view("refusal")
      return
    }

    @refusal = none
    seen = copy meter
    if seen.is_wild_final(replacement.final) {
      is_sure = await dialog.confirm(
        "Save this final reading?",
        detail: doubt_about(seen, replacement.final),
        accept: "Yes, save it",
        decline: "No, go back",
        is_destructive: true,
      )
      if not is_sure { return }
    }

    if round.replace_meter(building, seen, replacement) {
      notepad.clear()
    } else {
      toasts.show("Another tab has changed this meter. Look at it again.", kind: :error)
    }

    await on.close()
  }

  <form on.submit={save()}>
    <h2>"New meter at {meter.label}"</h2>
    <Figure field={:final_reading} refusal={@refusal} text={edit @typed.final}>
      "All {meter.old_register().digit_count} digits, with a point before the last"
    </Figure>
    <Figure field={:first_reading} refusal={@refusal} text={edit @typed.first}>
      "4 (dials), 5 or 6 digits, with a point before the last"
    </Figure>
    if @refusal is some(refusal) { <p id="refusal" role="alert">{refusal.message()}</p> }
    <footer>
      <button type="button" on.click={on.close()}>"Cancel"</button>
      <button class="primary">"Save"</button>
    </footer>
  </form>
}

fn doubt_about(meter: Meter, final: Reading) -> Text {
  counted = Amount.measured(meter.taken_out_at(final).water()).with_unit()
  usual = Amount.measured(meter.usual_use()).with_unit()
  "The old meter counted {counted}, and the usual use is {usual} a month. Check the tag."
}

// This doesn't ask for a phone's decimal keys, which in some countries have a comma and no point.
view Figure(field: Field, refusal: Refusal?, edit text: Text, children: view()) {
  <label>
    {field.title}
    <input
      autocomplete="off"
      aria-label={field.title}
      aria-describedby="hint-{field.name}"
      aria-invalid={refusal?.field == field}
      value={edit @text}
    />
    <small id="hint-{field.name}">children()</small>
  </label>
}
