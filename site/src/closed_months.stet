// The reports that one of her buildings has kept, newest first.
import widgets/dialog
import ./result
import ./round
import ./rules/building { Building }

pub view ClosedMonths(building: Building) {
  var is_open = false
  live reports = round.reports_of(building)

  if not @reports.is_empty() {
    <button class="ghost" aria-label="Reports of {building.name}" on.click={@is_open = true}>
      "Reports"
    </button>
  }
  if @is_open {
    <dialog.Dialog aria-label="Closed months" on.close={@is_open = false}>
      <div class="top">
        <h2>{building.name}</h2>
        <button on.click={@is_open = false}>"Done"</button>
      </div>
      for i, report in @reports.reversed() key @reports.size - i {
        month = @reports.size - i
        <details open={i == 0}>
          <summary>"Month {month}"</summary>
          <pre>{report}</pre>
          <button on.click={result.copy_report(report)}>"Copy month {month}"</button>
        </details>
      }
    </dialog.Dialog>
  }
}
