// The bar of unexplained water, which each home's entry eats into.
import ./rules/building { Building }
import ./rules/tally { Tally, Totals }
import ./segments { Segments }
import ./volume { Volume }

pub view Gauge(building: Building, tally: Tally) {
  totals = tally.totals(building)
  has_main = tally.has(building.main)

  <section class="gauge" aria-label="Unexplained water">
    <div class="top">
      <div class="gap">
        <span class="caption">"Unexplained m³"</span>
        <Segments text={if has_main { totals.gap.figure() } else { "__._" }}/>
      </div>
      if has_main {
        <dl>
          <dt>"Main"</dt>
          <dd><Volume amount={totals.main}/></dd>
          <dt>"Homes"</dt>
          <dd><Volume amount={totals.homes}/></dd>
          <dt>"Allowed gap"</dt>
          <dd><Volume amount={totals.tolerance}/></dd>
        </dl>
      }
    </div>
    <Bar building={building} tally={tally} totals={totals}/>
  </section>
}

view Bar(building: Building, tally: Tally, totals: Totals) {
  (main, homes, allowed) = (totals.main.tenths, totals.homes.tenths, totals.tolerance.tenths)
  whole = max(max(main + allowed, homes), 1)
  uses = building.homes.map(home => tally.use_of(home))

  <div class="bar">
    <div
      class="water"
      class.hatched={totals.gap.is_estimated}
      style.left="{percent(min(homes, main), whole)}%"
      style.width="{percent(max(main - homes, 0), whole)}%"
    ></div>
    for i, home in building.homes {
      <div
        class="share"
        class.estimated={uses[i].is_estimated}
        class.hatched={uses[i].is_estimated}
        aria-hidden="true"
        style.left="{percent(uses[..i].sum(used => used.tenths), whole)}%"
        style.width="{percent(uses[i].tenths, whole)}%"
      >
        if percent(uses[i].tenths, whole) >= 6.0 { {home.label} }
      </div>
    }
    if tally.has(building.main) {
      <div
        class="excess"
        class.hatched={totals.gap.is_estimated}
        style.left="{percent(main, whole)}%"
        style.width="{percent(max(homes - main, 0), whole)}%"
      ></div>
      <div
        class="target"
        class.hatched={totals.tolerance.is_estimated}
        style.left="{percent(main - allowed, whole)}%"
        style.width="{percent(2 * allowed, whole)}%"
      ></div>
    } else {
      <p>"Read the main meter first, to fill this bar"</p>
    }
  </div>
}

fn percent(part: Int, whole: Int) -> F64 { 100.0 * F64(part) / F64(whole) }
