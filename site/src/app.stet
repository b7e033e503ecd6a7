import router
import site
import widgets/toasts
import ./keyboard
import ./street
import ./street_screen { StreetScreen }
import ./visit_screen { VisitScreen }

// A basement seldom has a signal, so the page keeps a copy of itself.
const config = site.Config { base: "./", offline: site.Offline {} }

// The building is in the query, so that any host of plain files can serve every address.
live building = street.buildings.first_where(other => router.query("building") == other.id)

view Page() {
  <div
    class="app dark"
    on.keydown={if @building is some(building) { keyboard.press(building, event) }}
  >
    if @building is some(building) {
      <VisitScreen key={building.id} building={building}/>
    } else {
      <StreetScreen/>
    }
    <toasts.ToastList/>
  </div>
}
