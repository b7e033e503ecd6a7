// What takes the keypad's place at a locked cupboard.
import ./round
import ./rules/amount { Amount }
import ./rules/building { Building }
import ./rules/meter { Meter }
import ./segments { Segments }

pub view Locked(building: Building, meter: Meter, is_estimated: Bool) {
  months = meter.history.map(month => Amount.measured(month).figure()).join(", ")

  <section class="locked" aria-label="Locked cupboard">
    <h2 class="caption">"{meter.label} is locked"</h2>
    <div class="figure estimated">
      <Segments text={Amount.estimated(meter.usual_use()).figure()}/>
    </div>
    <p>"That’s the average of its last five months: {months} m³."</p>
    <button
      class="key go"
      autofocus
      disabled={is_estimated}
      on.click={round.estimate(building, meter)}
    >
      if is_estimated { "Estimated" } else { "Use the estimate" }
    </button>
    <p>"Every total that includes an estimate is marked ≈."</p>
  </section>
}
