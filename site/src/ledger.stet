// Every meter's line in the tally, and the sum that they make.
import fields
import extra/data_table
import ./rules/building { Building }
import ./rules/meter { Meter }
import ./rules/tally { Tally }
import ./volume { Volume }
import ./wording

data Line { label: Text, last: Text, now: Text, used: Text, is_estimated: Bool }
Line is fields.Fields

fn line_for(meter: Meter, tally: Tally, stops_ahead: [Text]) -> Line {
  used = tally.use_of(meter)
  line = Line {
    label: meter.label,
    last: wording.last_reading(meter),
    now: wording.entry(meter, tally),
    used: if tally.has(meter) { used.figure() } else { "–" },
    is_estimated: used.is_estimated,
  }

  // If she could see what she's about to read afresh, she might copy her slip and confirm it.
  if stops_ahead.has(meter.label) { Line { ..line, now: "reread", used: "?" } } else { line }
}

pub view Ledger(building: Building, tally: Tally, stops_ahead: [Text]) {
  live columns = [
    data_table.column("label", "Meter", sortable: false),
    data_table.column("last", "Last", sortable: false, numeric: true),
    data_table.column("now", "Now", sortable: false, numeric: true),
    data_table.column("used", "Used m³", sortable: false, numeric: true),
  ]
  live lines = building.meters().map(meter => line_for(meter, tally, stops_ahead))

  // The table shows a page at a time, and nothing here turns it, so one page holds every line.
  live query = data_table.Query { page_size: @lines.size }
  live table = data_table.table(@lines, line => line.label, @columns, @query)
  totals = tally.totals(building)

  <div class="ledger">
    <data_table.Table table={@table} label="Readings" cards={false}>
      view cell(line, field) {
        <span class.estimated={line.is_estimated}>{@table.cell_text(line, field)}</span>
      }
    </data_table.Table>
    <p class="sum">
      <span><small class="caption">"Homes "</small><Volume amount={totals.homes}/></span>
      <span>" + "</span>
      <span><small class="caption">"Gap "</small><Volume amount={totals.gap}/></span>
      <span>" = "</span>
      <span><small class="caption">"Main "</small><Volume amount={totals.main}/></span>
    </p>
  </div>
}
