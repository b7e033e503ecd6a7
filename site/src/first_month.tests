// The example in README.md, step by step. If one of them changes, change the other.
import test_tabs { css, open_tab }
import ./reader { add_building, close_month, enter, gap, go_into, shown }

with test_tabs

const report = """
  Mill Yard: Balanced
  The gap of 0.1 m³ is within what’s allowed.

  Main: 01000.0 → 01031.0, 31.0 m³
  1A: 0100.0 → 0111.0, 11.0 m³
  1B: 995.0 → 003.4, 8.4 m³
  2A: 0300.0 → 0311.5, 11.5 m³

  Homes 30.9 + gap 0.1 = main 31.0 m³

  1B is below its last reading, which counts as a rollover.
  2A was corrected from 0315.1 to 0311.5.
  2A read the same twice.
  """

test "she adds Mill Yard, reads it, rechecks a slip, copies the report and closes the month" {
  tab = open_tab("/")
  add_building(tab)
  go_into(tab)
  for (digits, left) in [
    ("010310", "31.0"), ("01110", "20.0"), ("0034", "11.6"), ("03151", "−3.5"),
  ] {
    if digits == "0034" { tab.click("Keys") }
    enter(tab, [digits])
    expect gap(tab) == left
  }

  expect shown(tab, ".findings h2") == "Recheck needed"
  expect tab.texts(css(".guess"))[0] == "2A 0315.1 may be 0311.5"
  for walk in ["Recheck 2A → Main → 1B", "Recheck 2A"] {
    tab.click(walk)
    enter(tab, ["03115"])
    expect gap(tab) == "0.1"
  }

  tab.click("Copy report")
  expect tab.copied() == report

  close_month(tab)
  expect shown(tab, ".placard hgroup > *, .records") == "Main | Month 2 | Last 01031.0"
  for control in ["All buildings", "Reports of Mill Yard"] { tab.click(control) }
  expect shown(tab, "summary") == "Month 1" and shown(tab, "pre").starts_with("Mill Yard: Balanced")
}
