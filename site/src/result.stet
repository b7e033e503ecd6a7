// What the finished tally says, and what to do next.
import widgets/dialog
import widgets/toasts
import ./leads { Leads }
import ./ledger { Ledger }
import ./notepad
import ./remarks
import ./report
import ./round
import ./rules/building { Building }
import ./rules/tally { Tally }
import ./rules/verdict { Verdict }
import ./wording

pub action copy_report(text: Text) {
  skip if running

  if await Clipboard.write(text) {
    toasts.show("The report is copied.", kind: :success)
  } else {
    toasts.show("This browser wouldn’t copy the report.", kind: :error)
  }
}

action close_month(building: Building, tally: Tally, month: Int) {
  skip if running

  detail = "Its report is kept, and month {month + 1} starts unread. This can’t be undone."
  if not await dialog.confirm(
    "Close month {month}?",
    detail: detail,
    accept: "Yes, close it",
    is_destructive: true,
  ) {
    return
  }

  if round.close_month(building, tally) {
    notepad.clear()
  } else {
    toasts.show("Another tab has changed this month. Look at it again.", kind: :error)
  }
}

pub view Result(building: Building, tally: Tally, verdict: Verdict) {
  fn start_walk(stops: List<Text>) {
    notepad.clear()
    round.start_walk(building, stops)
  }

  <section class="findings" aria-labelledby="headline" tabindex="0" autofocus>
    <h2 id="headline">{wording.headline(verdict)}</h2>
    <p class="advice">{wording.advice(verdict, tally.totals(building))}</p>
    if verdict is :recheck(walk) {
      <Leads building={building} tally={tally} leads={walk.leads}/>
    }
    <ul class="remarks">
      for remark in remarks.write(building, tally) { <li>{remark}</li> }
    </ul>
    <div class="phone-only"><Ledger building={building} tally={tally} stops_ahead={[]}/></div>
  </section>
  <div class="next">
    if verdict is :recheck(walk) {
      <button class="key go" on.click={start_walk(walk.stops)}>
        "Recheck {walk.stops.join(" → ")}"
      </button>
    } else if building.meters().first_where(meter => not tally.has(meter)) is some(unread) {
      <button class="key go" on.click={round.go_to(building, unread)}>
        "Go on to {unread.label}"
      </button>
    } else {
      <button class="key word" on.click={copy_report(report.write(building, tally))}>
        "Copy report"
      </button>
      if round.month_of(building) is some(month) {
        <button class="key word" on.click={close_month(building, tally, month)}>
          "Close the month"
        </button>
      }
      <a class="button key go" href="./">"Leave the building"</a>
    }
  </div>
}
