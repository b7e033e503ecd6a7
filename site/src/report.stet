// The plain text that the reader sends to the office.
import ./rules/building { Building }
import ./rules/tally { Tally }
import ./rules/verdict { judge }
import ./remarks
import ./wording

pub fn write(building: Building, tally: Tally) -> Text {
  verdict = judge(building, tally)
  totals = tally.totals(building)
  heading = "{building.name}: {wording.headline(verdict)}\n{wording.advice(verdict, totals)}"
  lines = building.meters().map(meter => {
    readings = "{wording.last_reading(meter)} → {wording.entry(meter, tally)}"
    "{meter.label}: {readings}, {tally.use_of(meter).with_unit()}"
  })

  sum = "Homes {totals.homes.figure()} + gap {totals.gap.figure()} = main {totals.main.with_unit()}"
  notes = remarks.write(building, tally)
  [heading, lines.join("\n"), sum, notes.join("\n")].join("\n\n").trim()
}
