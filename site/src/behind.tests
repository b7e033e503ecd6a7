// A tab whose save has failed, and which another tab may have got ahead of since.
import test_tabs { BrowserTab, css, open_tab }
import ./reader {
  add_building, close_month, gap, go_into, open_building, open_mill_yard, read_month, shown,
  type_month,
}

with test_tabs

const warning = "This browser can’t save. Keep the page open."
const dropped = "Another tab changed the same building, so this tab’s unsaved entries were dropped."

fn alerts(tab: BrowserTab) -> Text { shown(tab, "p[role=alert], [role=alert] p") }

fn read_unsaved(tab: BrowserTab, entries: Str) {
  tab.set_storage_full(true)
  read_month(tab, entries)
  tab.set_storage_full(false)
  expect alerts(tab) == warning
}

fn open_with_unsaved_1a() -> BrowserTab {
  tab = open_mill_yard()
  read_month(tab, "01031.0")
  read_unsaved(tab, "0111.0")
  tab
}

fn tap_main(tab: BrowserTab) { tab.click(css("#lamp-0")) }

test "a tab that's behind can't erase the months that another has closed" {
  first = open_with_unsaved_1a()
  second = open_tab(first.address())
  var reports = List<Text?>()
  for entries in ["0111.0 003.4 0311.5", "01061.0 0121.0 011.6 0323.0"] {
    read_month(second, entries)
    second.click("Copy report")
    reports.push(second.copied())
    close_month(second)
  }

  if each(true, false) { tap_main(first) } else { type_month(first, "003.4") }
  expect shown(second, ".placard hgroup > *") == "Main | Month 3"
  expect alerts(first) == dropped and alerts(second) == ""
  if each(true, false) { first.reload() }
  for tab in [first, second] {
    expect shown(tab, ".placard hgroup > *") == "Main | Month 3"
    expect tab.count(css(".lamp.unread")) == 4
    tab.click("All buildings")
    tab.click("Reports of Mill Yard")
    tab.click(css("summary", text: "Month 1"))
    for i, report in reports {
      tab.click("Copy month {i + 1}")
      expect tab.copied() == report
    }
  }
}

test "nor the readings of an open month, and it says so until she dismisses that" {
  first = open_with_unsaved_1a()
  second = open_tab(first.address())
  read_month(second, "0112.0 003.4")
  tap_main(first)
  expect gap(first) == "10.6" and gap(second) == "10.6"
  first.click("2A, unread")
  read_month(first, "0311.5")
  expect gap(second) == "−0.9" and alerts(first) == dropped
  first.click("Dismiss")
  expect alerts(first) == ""
}

test "nor can it bring back a building that was removed, even as it saves another" {
  first = open_with_unsaved_1a()
  second = open_tab("/")
  second.click("Remove Mill Yard")
  second.click("Yes, remove it")
  expect shown(first, "h1") == "Building Water Tally" and alerts(first) == dropped
  add_building(first, name: "Mill Lane")
  for tab in [first, second] {
    tab.reload()
    expect tab.texts(css(".name strong"))[..2] == ["Mill Lane", "Alder Court"]
  }
}

test "if no other tab has changed that building, the next save keeps its entries" {
  first = open_with_unsaved_1a()
  if each(true, false) {
    second = open_tab("/")
    add_building(second, name: "Mill Lane")
    go_into(second, name: "Mill Lane")
    read_month(second, "01031.0")
  }

  read_month(first, "003.4")
  expect alerts(first) == ""
  first.reload()
  expect gap(first) == "11.6"
}

test "another tab's save wins in a made-up building too" {
  (first, second) = (open_building("alder"), open_building("alder"))
  read_month(first, "12875.9")
  read_unsaved(first, "0465.7")
  read_month(second, "0466.7 1303.4")
  tap_main(first)
  expect gap(first) == "14.3" and gap(second) == "14.3" and alerts(first) == dropped
}

test "and a change to one made-up building doesn't keep another's entries from being saved" {
  (first, second) = (open_building("alder"), open_building("heron"))
  read_unsaved(first, "12875.9")
  read_month(second, "40264.7")
  read_month(first, "0465.7")
  expect alerts(first) == ""
  for tab in [first, second] { tab.reload() }
  expect gap(first) == "26.9" and gap(second) == "52.9"
}
