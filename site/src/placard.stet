// What's in the torch's beam in her own buildings, where she has a real meter to look at.
import ./new_meter { NewMeterKey }
import ./notepad
import ./round
import ./rules/building { Building }
import ./rules/meter { Meter }
import ./rules/tally { Tally }
import ./rules/visit { Finding }

pub view Placard(building: Building, meter: Meter, tally: Tally) {
  <div class="placard">
    if tally.can_replace(meter) { <NewMeterKey building={building} meter={meter}/> }
    <hgroup>
      <h2>{meter.label}</h2>
      if round.month_of(building) is some(month) { <p class="caption">"Month {month}"</p> }
    </hgroup>
    if tally.can_estimate(meter) { <LockedKey building={building} meter={meter}/> }
  </div>
}

pub view LockedKey(building: Building, meter: Meter) {
  fn use_estimate() {
    notepad.clear()
    round.enter(building, [Finding { meter, reading: none }])
  }

  <button class="key word" on.click={use_estimate()}>"Locked"</button>
}
