import ./basement
import ./dial_pad { DialPad }
import ./gauge { Gauge }
import ./keypad { Keypad }
import ./lamps { Lamps }
import ./ledger { Ledger }
import ./locked { Locked }
import ./notepad
import ./placard { Placard }
import ./readout { Readout }
import ./result { Result }
import ./round
import ./rules/building { Building }
import ./rules/meter { Meter }
import ./rules/verdict { judge }
import ./rules/visit { Progress }
import ./save_warning { SaveWarning }
import ./skyline { Skyline }
import ./street
import ./top_bar { TopBar }
import ./torch { Torch }
import ./wording

pub view VisitScreen(building: Building) {
  live visit = round.visit_to(building)
  live verdict = judge(building, @visit.now.tally)

  <title>"{building.name} · Building Water Tally"</title>
  <main class={wording.tone(@verdict)} class.left-handed={top_bar.is_left_handed}>
    <TopBar building={building} visit={@visit}/>
    <SaveWarning/>
    <Gauge building={building} tally={@visit.now.tally}/>
    <Lamps building={building} now={@visit.now}/>
    if @visit.meter_in(building) is some(meter) {
      <AtMeter building={building} meter={meter} now={@visit.now}/>
    } else {
      <div class="controls">
        <Result building={building} tally={@visit.now.tally} verdict={@verdict}/>
      </div>
    }
  </main>
  <aside class="desk-only" aria-label="Ledger">
    <Skyline/>
    <Ledger building={building} tally={@visit.now.tally} stops_ahead={@visit.now.walk}/>
  </aside>
}

view AtMeter(building: Building, meter: Meter, now: Progress) {
  sight = if street.is_made_up(building) { some(basement.look_at(building, meter)) } else { none }

  <div class="beam">
    if sight is some(seen) {
      <Torch key={meter.label} meter={meter} sight={seen}/>
    } else {
      <Placard key={meter.label} building={building} meter={meter} tally={now.tally}/>
    }
    // On a walk, the panel shows neither the earlier entry nor the guess, which could sway her eye.
    if now.walk.has(meter.label) {
      <p class="tag">"Read it afresh · {now.walk.size.with_noun("stop", "stops")} left"</p>
    } else if now.tally.taken(meter) is some(taken) {
      <p class="tag">"Entered as {meter.register.show(taken.reading)}"</p>
    } else if sight is none and now.tally.has(meter) {
      <p class="tag">"Estimated at {now.tally.use_of(meter).with_unit()}, until you read it"</p>
    } else if sight is not none
        and now.tally.has(building.main)
        and not now.tally.is_complete(building) {
      <button class="plain tag hurry" on.click={round.hurry(building)}>"Rush the rest »"</button>
    }
  </div>
  <div class="controls">
    if sight is some(seen) and seen.reading is none {
      <Locked building={building} meter={meter} is_estimated={now.tally.has(meter)}/>
    } else {
      draft = notepad.draft_for(building, meter)
      <Readout meter={meter} draft={draft}/>
      match draft {
        :typed(_) => <Keypad building={building} meter={meter}/>
        :dialed(_) => <DialPad key={meter.label} building={building} meter={meter}/>
      }
    }
  </div>
}
