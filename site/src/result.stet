// What the finished tally says, and what to do next.
import ./leads { Leads }
import ./notepad
import ./round
import ./rules/building { Building }
import ./rules/tally { Tally }
import ./rules/verdict { Verdict }
import ./wording

pub view Result(building: Building, tally: Tally, verdict: Verdict) {
  fn start_walk(stops: List<Text>) {
    notepad.clear()
    round.start_walk(building, stops)
  }

  <section class="findings" aria-labelledby="headline" tabindex="-1" autofocus>
    <h2 id="headline">{wording.headline(verdict)}</h2>
    <p class="advice">{wording.advice(verdict, tally.totals(building))}</p>
    if verdict is :recheck(walk) {
      <Leads building={building} tally={tally} leads={walk.leads}/>
    }
    <ul class="remarks">
      for remark in wording.remarks(building, tally) { <li>{remark}</li> }
    </ul>
  </section>
  <div class="next">
    if verdict is :recheck(walk) {
      <button class="key go" on.click={start_walk(walk.stops)}>
        "Recheck {walk.stops.join(" → ")}"
      </button>
    } else {
      <a class="button key go" href="./">"Leave the building"</a>
    }
  </div>
}
