// What's in the torch's beam in her own buildings, where she has a real meter to look at.
import ./rules/meter { Meter }

pub view Placard(meter: Meter) {
  <div class="placard"><h2>{meter.label}</h2></div>
}
