import icons { Icon }
import ./basement
import ./keypad { Keypad }
import ./notepad
import ./readout { Readout }
import ./round
import ./rules/building { Building }
import ./torch { Torch }

pub view VisitScreen(building: Building) {
  live visit = round.visit_to(building)

  fn undo() {
    notepad.clear()
    round.undo(building)
  }

  <title>"{building.name} · Building Water Tally"</title>
  <main>
    <header>
      <a class="button ghost icon" href="./" aria-label="All buildings">
        <Icon name={icons.chevron_left}/>
      </a>
      <h1>{building.name}</h1>
      <button class="ghost" disabled={not @visit.can_undo()} on.click={undo()}>
        <Icon name={icons.undo_2}/>"Undo"
      </button>
    </header>
    if @visit.meter_in(building) is some(meter) {
      <div class="beam">
        <Torch key={meter.label} meter={meter} sight={basement.look_at(building, meter)}/>
      </div>
      <Readout meter={meter} draft={notepad.draft_for(meter)}/>
      <Keypad building={building} meter={meter}/>
    }
  </main>
}
