// A lamp for each meter along the pipe, which also goes to that meter.
import icons { Icon }
import ./round
import ./rules/building { Building }
import ./rules/visit { Progress }
import ./wording

// A phone has room for this many homes' lamps. With more, the row scrolls.
const homes_that_fit = 8

pub view Lamps(building: Building, now: Progress) {
  live current = building.meters().find_where(meter => now.at == meter.label)

  task keep_current_in_view {
    restart on @current

    position = @current else return
    loop {
      Window.scroll_into_view("lamp-{position}")
      await Window.wait_for(["resize"])
    }
  }

  <nav aria-label="Meters" class.long={building.homes.size > homes_that_fit}>
    for position, meter in building.meters() {
      status = wording.status(meter, now.tally)
      <button
        id="lamp-{position}"
        class="plain lamp {status.name}"
        class.on-walk={now.walk.has(meter.label)}
        aria-label="{meter.label}, {status.name}"
        aria-current={if now.at == meter.label { "step" }}
        disabled={not now.tally.can_read(meter)}
        on.click={round.go_to(building, meter)}
      >
        <i>{status.mark}</i>
        <span>{meter.label}</span>
      </button>
    }
    <button
      class="plain lamp result"
      aria-label="Result"
      aria-current={if now.at is none { "step" }}
      disabled={not now.tally.has(building.main)}
      on.click={round.show_result(building)}
    >
      <Icon name={icons.flag}/>
    </button>
  </nav>
}
