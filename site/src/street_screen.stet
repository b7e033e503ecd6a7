import icons { Icon }
import widgets/dialog
import ./add_building { AddBuilding }
import ./closed_months { ClosedMonths }
import ./notepad
import ./rules/building { Building }
import ./round
import ./save_warning { SaveWarning }
import ./skyline { Skyline }
import ./street
import ./rules/verdict { judge }
import ./volume { Volume }
import ./wording

action clear_round() {
  skip if running

  detail = "This month’s readings are erased in every building. This can’t be undone. "
    + "Your own buildings and their closed months are kept."
  if await dialog.confirm(
    "Clear the round?",
    detail: detail,
    accept: "Clear",
    is_destructive: true,
  ) {
    notepad.clear()
    round.clear()
  }
}

action remove(building: Building) {
  skip if running

  detail = "Its readings, estimates and reports are erased. This can’t be undone."
  if await dialog.confirm(
    "Remove {building.name}?",
    detail: detail,
    accept: "Yes, remove it",
    is_destructive: true,
  ) {
    round.remove(building)
  }
}

pub view StreetScreen() {
  <title>"Building Water Tally"</title>
  <main>
    <SaveWarning/>
    <Skyline/>
    <header>
      <h1>"Building Water Tally"</h1>
      <p>
        "Read the main meter, then each home’s. If the water doesn’t add up, find the slip while "
        "you’re still in the basement."
      </p>
    </header>
    <AddBuilding/>
    if round.has_unreadable_building {
      <p class="missing" role="alert">
        "Not all of your buildings could be read. What was saved has been left as it was."
      </p>
    }
    <ul aria-label="Buildings">
      for building in round.buildings {
        <li>
          <BuildingLink building={building}/>
          if not street.is_made_up(building) {
            <div class="own">
              <ClosedMonths building={building}/>
              <button class="ghost" aria-label="Remove {building.name}" on.click={remove(building)}>
                "Remove"
              </button>
            </div>
          }
        </li>
      }
    </ul>
    <footer>
      <small>
        "The last five buildings are made up. To watch the page hunt for a slip, read one’s main "
        "meter, and then press “Rush the rest” to let a careless reader finish."
      </small>
      if round.has_begun {
        <button class="ghost" on.click={clear_round()}>"Clear the round"</button>
      }
    </footer>
  </main>
}

view BuildingLink(building: Building) {
  tally = round.visit_to(building).now.tally
  verdict = judge(building, tally)
  meters = building.meters()
  entered = meters.count(meter => tally.has(meter))

  <a href="?building={building.id}" class={wording.tone(verdict)}>
    <span class="name">
      <strong>{building.name}</strong>
      <small>{description(building)}</small>
    </span>
    <span class="standing" class.waiting={entered == 0}>
      if entered == 0 {
        "To read"
      } else if verdict is :unfinished {
        "{entered} of {meters.size}"
      } else {
        "{wording.headline(verdict)} "
        <small>"gap " <Volume amount={tally.totals(building).gap}/></small>
      }
    </span>
    <Icon name={icons.chevron_right}/>
  </a>
}

fn description(building: Building) -> Text {
  var parts: List<Text> = [building.homes.size.with_noun("home", "homes")]
  if building.homes.any(home => home.register == :dials) { parts.push("dials") }
  if building.meters().any(meter => meter.replaced is not none) { parts.push("new meter") }
  if round.month_of(building) is some(month) { parts.insert(0, "Month {month}") }
  parts.join(" · ")
}
