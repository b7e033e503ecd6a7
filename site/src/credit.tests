// Readings that are a little behind the last, which are credits and not rollovers.
import test_tabs { BrowserTab, css, open_tab }
import ./reader {
  add_building, close_month, encloses, figures, give_new_meter, go_into, insist_on_new_meter,
  open_mill_yard, read_month, shown, tap_digits,
}

with test_tabs

fn preview_of(tab: BrowserTab, reading: Str) -> Text {
  if tab.is_visible("Keys") { tab.click("Keys") }
  tap_digits(tab, reading.replace(".", ""))
  shown(tab, ".preview")
}

const report_with_credit = """
  Mill Yard: Balanced
  The gap of 0.8 m³ is within what’s allowed.

  Main: 01031.0 → 01051.0, 20.0 m³
  1A: 0111.5 → 0111.0, −0.5 m³
  1B: 003.4 → 011.6, 8.2 m³
  2A: 0311.5 → 0323.0, 11.5 m³

  Homes 19.2 + gap 0.8 = main 20.0 m³

  1A read the same twice.
  1A is 0.5 m³ behind its last reading.
  1A has a credit of 0.5 m³.
  1A used −0.5 m³, which is far from usual.
  """

test "last month's slip comes back as a credit, which takes two looks and stays out of the history" {
  tab = open_mill_yard()
  read_month(tab, "01031.0 0111.5 003.4 0311.5")
  close_month(tab)
  read_month(tab, "01051.0 0111.0 011.6 0323.0")
  expect figures(tab) == "0.8 | 20.0 | 19.2 | 1.0 | Recheck needed"
  expect not tab.screen().contains("≈")
  tab.click("Recheck 1A")
  read_month(tab, "0111.0")
  tab.click("Copy report")
  expect tab.copied() == report_with_credit

  close_month(tab)
  read_month(tab, "01081.0")
  expect shown(tab, ".records, .usual") == "Last 0111.0 | usually 10.3"
  tab.click("Locked")
  expect figures(tab) == "≈ 19.7 | 30.0 | ≈ 10.3 | ≈ 3.5"
}

test "up to 50.0 behind is a credit, and any more is a rollover" {
  (lamp, reading, preview) = each(
    ("1A", "0050.0", "Used −50.0 m³, a credit, behind, unusual"),
    ("1A", "0049.9", "Used 9949.9 m³, rolled over, unusual"),
    ("1B", "003.4", "Used 8.4 m³, rolled over"),
  )
  tab = open_mill_yard()
  read_month(tab, "01031.0")
  tab.click("{lamp}, unread")
  expect preview_of(tab, reading) == preview
}

test "a reading can be behind through zero" {
  tab = open_tab("/")
  add_building(tab, meters: "Main, 01000.0, 30.0\n1B, 000.2, 8.2")
  go_into(tab)
  read_month(tab, "01031.0")
  expect preview_of(tab, "999.8") == "Used −0.4 m³, a credit, behind, unusual"
}

test "the main meter can be behind, and the bar still shows the allowed gap and the overflow" {
  tab = open_mill_yard()
  tab.set_reduced_motion(true)
  expect preview_of(tab, "00999.0") == "Used −1.0 m³, a credit, behind, unusual"
  tab.click("Enter")
  expect figures(tab) == "−1.0 | −1.0 | 0.0 | 1.0"
  for entries in ["", "0111.0"] {
    read_month(tab, entries)
    for part in tab.bounding_boxes(css(".target, .excess")) {
      expect encloses(tab.bounding_box(css(".bar")), part) and part.width > 20.0
    }
  }
}

test "a reading can be behind a new meter's first, though its home used water" {
  tab = open_mill_yard()
  read_month(tab, "01025.7")
  give_new_meter(tab, "0106.0", "0000.5")
  expect preview_of(tab, "0000.3") == "Used 5.8 m³, behind"
  tab.click("Enter")
  read_month(tab, "003.4 0311.5")
  expect figures(tab) == "0.0 | 25.7 | 25.7 | 1.0 | Balanced"
  expect tab.texts(css(".remarks li"))[..2] == [
    "1A is 0.2 m³ behind its new meter’s first reading.",
    "1A has a new meter, and its use includes 6.0 m³ from the old one.",
  ]
}

test "a final reading that's behind is brought forward from a locked home, and credited once" {
  tab = open_mill_yard()
  read_month(tab, "01031.0")
  insist_on_new_meter(tab, "0099.5", "0000.5")
  expect shown(tab, ".records") == "New at 0000.5, old one used −0.5 m³, behind"
  read_month(tab, "locked 003.4 0311.5")
  expect tab.texts(css(".remarks li"))[0]
    == "1A had an old meter whose final reading is 0.5 m³ behind its last."
  close_month(tab)
  tab.reload()
  read_month(tab, "01061.0")
  expect shown(tab, ".records") == "Last 0000.5, −0.5 brought forward, ≈ 10.0 already charged"
  expect preview_of(tab, "0021.0") == "Used ≈ 10.0 m³"
}

test "a main meter that stays behind is a possible fault, and closing leaves its usual use alone" {
  tab = open_mill_yard()
  entries = ["00999.0", "0111.0", "003.4", "0311.5"]
  read_month(tab, entries.join(" "))
  for i, entry in entries {
    tab.click(css("#lamp-{i}"))
    read_month(tab, entry)
  }

  expect shown(tab, ".findings h2") == "Possible meter fault"
  tab.click("Copy report")
  expect (tab.copied() else "").lines().has("Homes 30.9 + gap −31.9 = main −1.0 m³")
  close_month(tab)
  expect shown(tab, ".records, .usual") == "Last 00999.0 | usually 30.0"
}
