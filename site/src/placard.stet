// What's in the torch's beam in her own buildings, where she has a real meter to look at.
import ./new_meter { NewMeterKey }
import ./notepad
import ./round
import ./rules/building { Building }
import ./rules/meter { Meter }

pub view Placard(building: Building, meter: Meter, can_replace: Bool, can_estimate: Bool) {
  <div class="placard">
    if can_replace { <NewMeterKey building={building} meter={meter}/> }
    <hgroup>
      <h2>{meter.label}</h2>
      if round.month_of(building) is some(month) { <p class="caption">"Month {month}"</p> }
    </hgroup>
    if can_estimate { <LockedKey building={building} meter={meter}/> }
  </div>
}

pub view LockedKey(building: Building, meter: Meter) {
  fn use_estimate() {
    notepad.clear()
    round.estimate(building, meter)
  }

  <button class="key word" on.click={use_estimate()}>"Locked"</button>
}
