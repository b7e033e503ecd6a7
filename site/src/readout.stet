// The reading so far, beside what the records say about its meter.
import ./rules/amount { Amount }
import ./rules/draft { Draft }
import ./rules/meter { Meter, Reading, Register }
import ./segments { Segments }
import ./volume { Volume }

pub view Readout(meter: Meter, draft: Draft) {
  reading = draft.reading(meter.register)

  <section id="reading" class="readout" aria-label="Your reading" tabindex="-1">
    <div class="draft"><Segments text={with_blanks(meter.register, draft)}/></div>
    <History meter={meter} reading={reading}/>
    <p class="records">
      if meter.replaced is none {
        "Last {meter.register.show(meter.start)}"
      } else {
        "New at {meter.register.show(meter.start)}, old one used "
        <Volume amount={Amount.measured(meter.old_meter_water())}/>
        if meter.old_meter_water() < 0 { ", behind" }
      }
      if meter.brought_forward != 0 {
        ", {Amount.measured(meter.brought_forward).figure()} brought forward"
      }
      if not meter.estimates.is_empty() {
        ", " <span class="estimated">"{meter.charged().figure()} already charged"</span>
      }
    </p>
    <p class="usual">"usually {Amount.measured(meter.usual_use()).figure()}"</p>
    <p class="preview" role="status">
      if reading is some(whole) {
        <Preview meter={meter} reading={whole}/>
      } else if draft is :typed(_) {
        "Type all {meter.register.digit_count} digits that the meter shows"
      } else {
        "Drag each hand to match the meter, {draft.hands().count(hand => hand is none)} to go"
      }
    </p>
  </section>
}

fn with_blanks(register: Register, draft: Draft) -> Text {
  digits = draft.digits().map(digit => "{digit}").join("").pad_end(register.digit_count, fill: '_')
  "{digits[..digits.size - 1]}.{digits[digits.size - 1..]}"
}

view Preview(meter: Meter, reading: Reading) {
  <strong class.unusual={not meter.is_ordinary_at(reading)}>
    "Used " <Volume amount={meter.marked_use_at(reading)}/>
    if meter.use_at(reading) < 0 { ", a credit" }
    if meter.is_behind_at(reading) { ", behind" }
    if meter.rolls_over_at(reading) { ", rolled over" }
    if not meter.is_ordinary_at(reading) { ", unusual" }
  </strong>
}

// A bar for each earlier month, and a last one for this reading, which is flat for a credit.
view History(meter: Meter, reading: Reading?) {
  used = reading.map(whole => meter.use_at(whole)) else 0
  months = meter.history.map(month => Int(month)) + [used]
  tallest = max(months.max() else 0, 1)

  <div class="history" aria-hidden="true">
    for i, month in months key i { <i style.height="{100 * max(month, 0) / tallest}%"></i> }
  </div>
}
