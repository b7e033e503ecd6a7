import site
import ./street_screen { StreetScreen }

const config = site.Config { base: "./" }

view Page() {
  <div class="app dark"><StreetScreen/></div>
}
