// A lamp for each meter along the pipe, which also goes to that meter.
import icons { Icon }
import ./round
import ./rules/building { Building }
import ./rules/visit { Progress }
import ./wording

pub view Lamps(building: Building, now: Progress) {
  <nav aria-label="Meters">
    for meter in building.meters() {
      status = wording.status(meter, now.tally)
      <button
        class="plain lamp {status.name}"
        class.on-walk={now.walk.has(meter.label)}
        aria-label="{meter.label}, {status.name}"
        aria-current={if now.at == meter.label { "step" }}
        disabled={not now.tally.can_read(meter)}
        on.click={round.go_to(building, meter)}
      >
        <i>{status.mark}</i>
        <span>{meter.label}</span>
      </button>
    }
    <button
      class="plain lamp result"
      aria-label="Result"
      aria-current={if now.at is none { "step" }}
      disabled={not now.tally.has(building.main)}
      on.click={round.show_result(building)}
    >
      <Icon name={icons.flag}/>
    </button>
  </nav>
}
