import test_tabs { css, open_tab }
import ./reader {
  close_month, gap, month_one, open_building, open_mill_yard, open_month_two, read_month, shown,
}

with test_tabs

test "the next month starts unread, with nothing to undo, from the readings that closed the last" {
  tab = open_month_two()
  tab.reload()
  expect tab.count(css(".lamp.unread")) == 4 and tab.is_disabled("Undo")
  expect shown(tab, ".placard hgroup > *") == "Main | Month 2"
  read_month(tab, "01061.0")
  expect shown(tab, ".records, .usual") == "Last 0111.0 | usually 10.2"
  tab.click("All buildings")
  expect tab.texts(css(".name small"))[0] == "Month 2 · 3 homes · dials"
}

test "closing waits for a yes" {
  tab = open_mill_yard()
  read_month(tab, month_one)
  before = tab.screen()
  tab.click("Close the month")
  tab.click("Cancel")
  expect tab.screen() == before
}

test "a leak or a fault can be closed, but not before it's finished and rechecked" {
  (main, verdict) = each(("01050.0", "Possible leak"), ("01020.0", "Possible meter fault"))
  tab = open_mill_yard()
  read_month(tab, main)
  tab.click("Result")
  expect not tab.is_visible("Close the month")
  tab.click("Go on to 1A")
  read_month(tab, "locked locked locked")
  expect not tab.is_visible("Close the month")
  tab.click("Recheck Main")
  read_month(tab, main)
  close_month(tab)
  tab.click("All buildings")
  tab.click("Reports of Mill Yard")
  expect shown(tab, "pre").starts_with("Mill Yard: {verdict}")
}

test "a made-up building has no month to close" {
  tab = open_building("alder")
  read_month(tab, "12875.9 0465.7 1303.4 0839.7 2086.9")
  expect shown(tab, ".next .key") == "Copy report | Leave the building"
}

test "each report is kept word for word under its month, through later months and a reload" {
  tab = open_mill_yard()
  var reports = List<Text?>()
  for entries in [month_one, "01061.0 0121.0 012.0 0323.0"] {
    read_month(tab, entries)
    tab.click("Copy report")
    reports.push(tab.copied())
    close_month(tab)
  }

  tab.visit("/")
  tab.click("Reports of Mill Yard")
  expect shown(tab, "summary") == "Month 2 | Month 1"
  expect shown(tab, "[open] > pre").contains("1B: 995.0 → 012.0, ≈ 8.8 m³")
  tab.click(css("summary", text: "Month 1"))
  for i, report in reports {
    tab.click("Copy month {i + 1}")
    expect tab.copied() == report
  }
}

test "two tabs that both say yes close the month once" {
  first = open_mill_yard()
  read_month(first, month_one)
  second = open_tab(first.address())
  first.click("Close the month")
  close_month(second)
  read_month(second, "01061.0 0121.0 012.0 0323.0")
  first.click("Yes, close it")
  expect first.is_visible("Another tab has changed this month. Look at it again.")
  expect gap(first) == "≈ −0.3" and gap(second) == "≈ −0.3"
}

test "a yes doesn't close a tally that another tab has changed since she was asked" {
  first = open_mill_yard()
  read_month(first, month_one)
  second = open_tab(first.address())
  first.click("Close the month")
  second.click("1B, estimated")
  read_month(second, "003.4")
  first.click("Yes, close it")
  expect gap(first) == "0.1" and first.is_enabled("Undo")
}
