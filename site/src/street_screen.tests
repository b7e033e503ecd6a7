import test_tabs { css, open_tab }
import ./reader {
  add_building, close_month, gap, go_into, month_one, open_mill_yard, open_month_two, read_month,
  shown,
}

with test_tabs

test "clearing the round clears only her building's open month" {
  tab = open_mill_yard()
  read_month(tab, month_one)
  tab.click("Copy report")
  report = tab.copied()
  close_month(tab)
  read_month(tab, "01061.0")
  for control in ["All buildings", "Clear the round", "Clear"] { tab.click(control) }
  tab.reload()
  expect shown(tab, "li:first-child :is(small, .standing)") == "Month 2 · 3 homes · dials | To read"
  tab.set_clipboard("")
  for control in ["Reports of Mill Yard", "Copy month 1", "Done"] { tab.click(control) }
  expect tab.copied() == report
  go_into(tab)
  expect tab.is_disabled("Undo")
  read_month(tab, "01061.0 0121.0")
  expect shown(tab, ".records") == "Last 995.0, ≈ 8.2 already charged"
}

test "only her own buildings can be removed, and that waits for a yes" {
  tab = open_tab("/")
  add_building(tab)
  expect shown(tab, "li button") == "Remove"
  tab.click("Remove Mill Yard")
  tab.click("Cancel")
  expect tab.count(css(".name")) == 6
}

test "a building that's removed and added again starts afresh" {
  tab = open_month_two()
  read_month(tab, "01061.0")
  for control in ["All buildings", "Remove Mill Yard", "Yes, remove it"] { tab.click(control) }
  expect tab.count(css(".name")) == 5
  add_building(tab)
  tab.reload()
  expect shown(tab, "li:first-child :is(small, .standing)") == "Month 1 · 3 homes · dials | To read"
  expect shown(tab, "li button") == "Remove"
  go_into(tab)
  read_month(tab, "01031.0 0111.0")
  expect gap(tab) == "20.0" and shown(tab, ".records") == "Last 995.0"
}

test "a tab that's inside a building goes to the street when another removes it" {
  (inside, outside) = (open_mill_yard(), open_tab("/"))
  for control in ["Remove Mill Yard", "Yes, remove it"] { outside.click(control) }
  expect inside.count(css(".name")) == 5
}
