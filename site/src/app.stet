import router
import site
import widgets/toasts
import ./keyboard
import ./street
import ./street_screen { StreetScreen }
import ./visit_screen { VisitScreen }

const config = site.Config { base: "./" }

// The building is in the query, so that any host of plain files can serve every address.
live building = street.buildings.first_where(other => router.query("building") == other.id)

view Page() {
  <div
    class="app dark"
    on.keydown={if @building is some(building) { keyboard.press(building, event) }}
  >
    if @building is some(building) {
      <VisitScreen key={building.id} building={building}/>
    } else {
      <StreetScreen/>
    }
    <toasts.ToastList/>
  </div>
}
