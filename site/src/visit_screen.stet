import icons { Icon }
import ./basement
import ./round
import ./rules/building { Building }
import ./torch { Torch }

pub view VisitScreen(building: Building) {
  live visit = round.visit_to(building)

  <title>"{building.name} · Building Water Tally"</title>
  <main>
    <header>
      <a class="button ghost icon" href="./" aria-label="All buildings">
        <Icon name={icons.chevron_left}/>
      </a>
      <h1>{building.name}</h1>
    </header>
    if @visit.meter_in(building) is some(meter) {
      <div class="beam">
        <Torch key={meter.label} meter={meter} sight={basement.look_at(building, meter)}/>
      </div>
    }
  </main>
}
