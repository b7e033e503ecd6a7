import ./dial_pad { DialPad }
import ./gauge { Gauge }
import ./keypad { Keypad }
import ./lamps { Lamps }
import ./ledger { Ledger }
import ./locked { Locked }
import ./notepad
import ./placard { Placard }
import ./readout { Readout }
import ./result { Result }
import ./round
import ./rules/building { Building }
import ./rules/meter { Meter }
import ./rules/verdict { judge }
import ./rules/visit { Progress }
import ./save_warning { SaveWarning }
import ./situation { Situation, Tag }
import ./skyline { Skyline }
import ./top_bar { TopBar }
import ./torch { Torch }
import ./wording

pub view VisitScreen(building: Building) {
  live visit = round.visit_to(building)
  live verdict = judge(building, @visit.now.tally)

  <title>"{building.name} · Building Water Tally"</title>
  <main class={wording.tone(@verdict)} class.left-handed={top_bar.is_left_handed}>
    <TopBar building={building} visit={@visit}/>
    <SaveWarning/>
    <Gauge building={building} tally={@visit.now.tally}/>
    <Lamps building={building} now={@visit.now}/>
    if @visit.meter_in(building) is some(meter) {
      <AtMeter building={building} meter={meter} now={@visit.now}/>
    } else {
      <div class="controls">
        <Result building={building} tally={@visit.now.tally} verdict={@verdict}/>
      </div>
    }
  </main>
  <aside class="desk-only" aria-label="Ledger">
    <Skyline/>
    <Ledger building={building} tally={@visit.now.tally} stops_ahead={@visit.now.walk}/>
  </aside>
}

view AtMeter(building: Building, meter: Meter, now: Progress) {
  situation = Situation.at(building, meter, now)

  <div class="beam">
    match situation.beam {
      :torch(sight) => <Torch key={meter.label} meter={meter} sight={sight}/>
      :placard(can_replace, can_estimate) => <Placard
        key={meter.label}
        building={building}
        meter={meter}
        can_replace={can_replace}
        can_estimate={can_estimate}
      />
    }
    if situation.tag is some(tag) {
      <CornerTag building={building} meter={meter} tag={tag}/>
    }
  </div>
  <div class="controls">
    match situation.controls {
      :pad => <Pad building={building} meter={meter}/>
      :locked_cupboard(is_estimated) => <Locked
        building={building}
        meter={meter}
        is_estimated={is_estimated}
      />
    }
  </div>
}

view CornerTag(building: Building, meter: Meter, tag: Tag) {
  match tag {
    :reread(left) => <p class="tag">"Read it afresh · {left.with_noun("stop", "stops")} left"</p>
    :entered(reading) => <p class="tag">"Entered as {meter.register.show(reading)}"</p>
    :estimated(used) => <p class="tag">"Estimated at {used.with_unit()}, until you read it"</p>
    :rush => <button class="plain tag hurry" on.click={round.hurry(building)}>
      "Rush the rest »"
    </button>
  }
}

view Pad(building: Building, meter: Meter) {
  draft = notepad.draft_for(building, meter)

  <Readout meter={meter} draft={draft}/>
  match draft {
    :typed(_) => <Keypad building={building} meter={meter}/>
    :dialed(_) => <DialPad key={meter.label} building={building} meter={meter}/>
  }
}
