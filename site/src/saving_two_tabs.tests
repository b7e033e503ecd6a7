// Two tabs that change the same buildings, above all after a save has failed in one of them.
import random
import test_tabs { BrowserTab, css, open_tab }
import ./reader {
  add_building, cant_save, close_month, current_meter, enter, gap, go_into, open_building,
  open_mill_yard, read_month, shown, tap_digits, type_month,
}

with test_tabs

const dropped = "Another tab changed the same building, so this tab’s unsaved entries were dropped."

fn alerts(tab: BrowserTab) -> Text { shown(tab, "p[role=alert], [role=alert] p") }

fn read_unsaved(tab: BrowserTab, entries: Str) {
  tab.set_storage_full(true)
  read_month(tab, entries)
  tab.set_storage_full(false)
  expect alerts(tab) == cant_save
}

fn open_with_unsaved_1a() -> BrowserTab {
  tab = open_mill_yard()
  read_month(tab, "01031.0")
  read_unsaved(tab, "0111.0")
  tab
}

fn tap_main(tab: BrowserTab) { tab.click(css("#lamp-0")) }

test "two tabs share a tally, and digits typed for one meter never land on the next" {
  (first, second) = (open_building("alder"), open_building("alder"))
  enter(first, ["128759"])
  tap_digits(first, "04657")
  enter(second, ["04657"])
  expect current_meter(first) == "1B" and first.is_disabled("Enter")
  enter(first, ["13034"])
  expect gap(first) == "15.3" and gap(second) == "15.3"
}

test "a tab whose save failed can't erase the months that another has closed" {
  first = open_with_unsaved_1a()
  second = open_tab(first.address())
  var reports = List<Text?>()
  for entries in ["0111.0 003.4 0311.5", "01061.0 0121.0 011.6 0323.0"] {
    read_month(second, entries)
    second.click("Copy report")
    reports.push(second.copied())
    close_month(second)
  }

  if each(true, false) { tap_main(first) } else { type_month(first, "003.4") }
  expect shown(second, ".placard hgroup > *") == "Main | Month 3"
  expect alerts(first) == dropped and alerts(second) == ""
  if each(true, false) { first.reload() }
  for tab in [first, second] {
    expect shown(tab, ".placard hgroup > *") == "Main | Month 3"
    expect tab.count(css(".lamp.unread")) == 4
    tab.click("All buildings")
    tab.click("Reports of Mill Yard")
    tab.click(css("summary", text: "Month 1"))
    for i, report in reports {
      tab.click("Copy month {i + 1}")
      expect tab.copied() == report
    }
  }
}

test "a tab whose save failed gives way to another's readings, and says so until she dismisses it" {
  first = open_with_unsaved_1a()
  second = open_tab(first.address())
  read_month(second, "0112.0 003.4")
  tap_main(first)
  expect gap(first) == "10.6" and gap(second) == "10.6"
  first.click("2A, unread")
  read_month(first, "0311.5")
  expect gap(second) == "−0.9" and alerts(first) == dropped
  first.click("Dismiss")
  expect alerts(first) == ""
}

test "a tab whose save failed can't bring back a removed building, even as it saves another" {
  first = open_with_unsaved_1a()
  second = open_tab("/")
  second.click("Remove Mill Yard")
  second.click("Yes, remove it")
  expect shown(first, "h1") == "Building Water Tally" and alerts(first) == dropped
  add_building(first, name: "Mill Lane")
  for tab in [first, second] {
    tab.reload()
    expect tab.texts(css(".name strong"))[..2] == ["Mill Lane", "Alder Court"]
  }
}

test "after a failed save, the next one keeps its entries if no other tab changed the building" {
  first = open_with_unsaved_1a()
  if each(true, false) {
    second = open_tab("/")
    add_building(second, name: "Mill Lane")
    go_into(second, name: "Mill Lane")
    read_month(second, "01031.0")
  }

  read_month(first, "003.4")
  expect alerts(first) == ""
  first.reload()
  expect gap(first) == "11.6"
}

test "a tab whose save failed doesn't write over a building that it can't read" {
  tab = open_with_unsaved_1a()
  key = "buildings/{tab.address().cut('=').1 else ""}"
  tab.store_file(key, "[]".bytes)
  read_month(tab, "003.4")
  expect alerts(tab) == cant_save and tab.stored_file(key).map(file => file.text()) == "[]"
}

test "in a made-up building, another tab's save wins over unsaved entries" {
  (first, second) = (open_building("alder"), open_building("alder"))
  read_month(first, "12875.9")
  read_unsaved(first, "0465.7")
  read_month(second, "0466.7 1303.4")
  tap_main(first)
  expect gap(first) == "14.3" and gap(second) == "14.3" and alerts(first) == dropped
}

test "another tab's save wins over the unsaved entries of a frozen tab that didn't hear of it" {
  (first, second) = (open_building("alder"), open_tab("/?building=alder", browser: "other"))
  read_unsaved(first, "12875.9")
  read_month(second, "12876.9")
  first.store(:unsent, "round", second.stored(:unsent, "round"), is_heard: false)
  read_month(first, "0465.7")
  expect gap(first) == "36.3" and alerts(first) == dropped
}

test "another tab's change to one made-up building doesn't drop unsaved entries in a second" {
  (first, second) = (open_building("alder"), open_building("heron"))
  read_unsaved(first, "12875.9")
  read_month(second, "40264.7")
  read_month(first, "0465.7")
  expect alerts(first) == ""
  for tab in [first, second] { tab.reload() }
  expect gap(first) == "26.9" and gap(second) == "52.9"
}

type Deed = read | close | remove
data Step { tab: Int, building: Int, deed: Deed, is_full: Bool }

fn drawn_steps(seed: Int) -> List<Step> {
  var draws = random.new(seed), steps = List<Step>()
  deeds: List<Deed> = [:read, :read, :close, :close, :remove]
  for _ in 0..8 {
    (tab, building) = (draws.below(2), draws.below(2))
    steps.push(Step { tab, building, deed: deeds[draws.below(5)], is_full: draws.below(2) == 0 })
  }

  steps
}

// All that the steps below change in a building. It's none once that has been removed.
data Standing { month: Int = 1, last: Int, main: Int? = none }

fn take_step(tab: BrowserTab, name: Str, deed: Deed, was: Standing, main: Int) -> Standing? {
  if deed == :remove {
    for control in ["Remove {name}", "Yes, remove it"] { tab.click(control) }
    return none
  }

  go_into(tab, name: name)
  for _ in 0..if deed == :close { 2 } else { 1 } {
    tap_main(tab)
    type_month(tab, main.zero_pad(6))
  }

  if deed == :close {
    tab.click("Locked")
    close_month(tab)
  }

  tab.click("All buildings")
  if deed == :read {
    Standing { ..was, main }
  } else {
    Standing { month: was.month + 1, last: main }
  }
}

fn expect_to_show(tab: BrowserTab, name: Str, expected: Standing?) {
  expect tab.texts(css(".name strong")).has(name) == (expected is not none)
  standing = expected else return
  go_into(tab, name: name)
  used = standing.main.map(main => "{(main - standing.last) / 10}.{(main - standing.last) % 10}")
  expect gap(tab) == (used else "__._")
  if name.starts_with("Mill") { expect shown(tab, ".placard p") == "Month {standing.month}" }
  tab.click("All buildings")
}

test "whichever saves fail, each tab shows what's saved, under its entries that nobody overtook" {
  set_time_limit(120s)
  is_own = each(true, false)
  steps = drawn_steps(each(0..12))
  tabs = [open_tab("/"), open_tab("/")]
  names = if is_own { ["Mill Yard", "Mill Lane"] } else { ["Alder Court", "Heron Wharf"] }
  lasts = if is_own { [10_000, 10_000] } else { [128_406, 402_118] }
  if is_own {
    for name in names {
      add_building(tabs[0], name: name, meters: "Main, 01000.0, 10\n1A, 0100.0, 10")
    }
  }

  var saved: List<Standing?> = lasts.map(last => some(Standing { last }))
  var unsaved = List.filled(2, Map<Int, Standing?>()), has_lost = [false, false]
  for i, step in steps {
    was = (unsaved[step.tab].get(step.building) else saved[step.building]) else continue
    deed = if is_own { step.deed } else { :read }

    // A removal takes no room, so it only fails if it's saved together with other entries.
    needs_room = deed != :remove or unsaved[step.tab].get(1 - step.building) is some(some(_))
    is_full = step.is_full and needs_room
    tabs[step.tab].set_storage_full(is_full)
    unsaved[step.tab][step.building] =
      take_step(tabs[step.tab], names[step.building], deed, was, was.last + 100 + i)
    if not is_full {
      for building, standing in replace(edit unsaved[step.tab], Map()) {
        saved[building] = standing
        other = 1 - step.tab
        if unsaved[other].swap_remove(building) is not none { has_lost[other] = true }
      }
    }

    for t, tab in tabs {
      for b, name in names { expect_to_show(tab, name, unsaved[t].get(b) else saved[b]) }
      expect alerts(tab).contains(dropped) == has_lost[t]
      expect alerts(tab).contains(cant_save) == not unsaved[t].is_empty()
    }
  }

  tabs[0].reload()
  for b, name in names { expect_to_show(tabs[0], name, saved[b]) }
}
