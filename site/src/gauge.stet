// The bar of unexplained water, which each home's entry eats into.
import ./rules/building { Building }
import ./rules/tally { Tally, Totals }
import ./segments { Segments }
import ./volume { Volume }

pub view Gauge(building: Building, tally: Tally) {
  totals = tally.totals(building)
  has_main = tally.has(building.main)

  <section class="gauge" aria-label="Unexplained water">
    <div class="top">
      <div class="gap">
        <span class="caption">"Unexplained m³"</span>
        <Segments text={if has_main { totals.gap.figure() } else { "__._" }}/>
      </div>
      if has_main {
        <dl>
          <dt>"Main"</dt>
          <dd><Volume amount={totals.main}/></dd>
          <dt>"Homes"</dt>
          <dd><Volume amount={totals.homes}/></dd>
          <dt>"Allowed gap"</dt>
          <dd><Volume amount={totals.tolerance}/></dd>
        </dl>
      }
    </div>
    <Bar building={building} tally={tally} totals={totals}/>
  </section>
}

view Bar(building: Building, tally: Tally, totals: Totals) {
  uses = building.homes.map(home => tally.use_of(home))

  // A credit takes no room. It adds to the water that the other homes have to explain.
  shares = uses.map(used => max(used.tenths, 0))
  homes = shares.sum()
  (main, allowed) = (homes + totals.gap.tenths, totals.tolerance.tenths)

  // The bar starts at zero, unless the main meter is behind and leaves less than that to explain.
  start = if main < 0 { main - allowed } else { 0 }
  whole = max(max(main + allowed, homes) - start, 1)

  <div class="bar">
    <div
      class="water"
      class.hatched={totals.gap.is_estimated}
      style.left="{percent(min(homes, main) - start, whole)}%"
      style.width="{percent(max(main - homes, 0), whole)}%"
    ></div>
    for i, home in building.homes {
      <div
        class="share"
        class.estimated={uses[i].is_estimated}
        class.hatched={uses[i].is_estimated}
        aria-hidden="true"
        style.left="{percent(shares[..i].sum() - start, whole)}%"
        style.width="{percent(shares[i], whole)}%"
      >
        if percent(shares[i], whole) >= 3.0 * F64(home.label.char_count()) { {home.label} }
      </div>
    }
    if tally.has(building.main) {
      <div
        class="excess"
        class.hatched={totals.gap.is_estimated}
        style.left="{percent(main - start, whole)}%"
        style.width="{percent(max(homes - main, 0), whole)}%"
      ></div>
      <div
        class="target"
        class.hatched={totals.tolerance.is_estimated}
        style.left="{percent(main - allowed - start, whole)}%"
        style.width="{percent(2 * allowed, whole)}%"
      ></div>
    } else {
      <p>"Read the main meter first, to fill this bar"</p>
    }
  </div>
}

fn percent(part: Int, whole: Int) -> F64 { 100.0 * F64(part) / F64(whole) }
