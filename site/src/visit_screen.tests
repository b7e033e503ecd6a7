import test_tabs { BrowserTab, css, open_tab }
import ./reader {
  add_building, close_month, current_meter, damaged_round, drag, encloses, enter, gap,
  give_new_meter, go_into, insist_on_new_meter, mill_yard, open_building, point, read_month, shown,
  tap_digits, window_box,
}

with test_tabs

data Screen { width: Int, height: Int }

const upright = Screen { width: 375, height: 553 }
const sideways = Screen { width: 760, height: 360 }

fn open_on(screen: Screen, building: Str, is_left_handed: Bool = false) -> BrowserTab {
  tab = open_building(building)
  tab.set_reduced_motion(true)
  tab.resize(screen.width, screen.height)
  if is_left_handed {
    tab.click("More")
    tab.click("Keypad for the left thumb")
    tab.press("escape")
  }

  tab
}

fn expect_keys_to_fit(tab: BrowserTab, screen: Screen) {
  window = window_box(screen.width, screen.height)

  // A test's click scrolls to its key, so the page as a whole has to fit too.
  expect encloses(window, tab.bounding_box(css(".app")))
  expect not tab.overflows_horizontally(css("html")) and tab.count(css(".key")) > 0
  for key in tab.bounding_boxes(css(".key, .knob")) {
    expect encloses(window, key) and min(key.width, key.height) >= 44.0
  }
}

test "a drum meter is read by the keys on a small phone, either way up and with either hand" {
  set_time_limit(120s)
  (screen, is_left_handed) = (each(upright, sideways), each(false, true))
  tab = open_on(screen, "alder", is_left_handed: is_left_handed)
  enter(tab, ["128759"])
  tap_digits(tab, "04657")
  expect_keys_to_fit(tab, screen)
  expect (tab.bounding_box("Enter").x < 20.0) == is_left_handed
  tab.click("Enter")
  expect gap(tab) == "26.9"
}

test "a dial meter is read by the dials on a small phone, either way up and with either hand" {
  set_time_limit(120s)
  (screen, is_left_handed) = (each(upright, sideways), each(false, true))
  tab = open_on(screen, "foundry", is_left_handed: is_left_handed)
  enter(tab, ["61682"])
  rush = tab.bounding_box("Rush the rest »")
  expect not tab.bounding_boxes(css(".dial circle")).any(dial => dial.overlaps(rush))
  for (dial, degrees) in [("Hundreds", -97.0), ("Tens", 281.0), ("Ones", 40.0), ("Tenths", 324.0)] {
    drag(tab, dial, degrees)
  }

  expect_keys_to_fit(tab, screen)
  expect (tab.bounding_box("Enter").x < 20.0) == is_left_handed
  tab.click("Enter")
  expect gap(tab) == "37.1"
}

// All that she needs at a meter is whole, on the screen, and clear of everything else.
fn expect_a_clear_view(tab: BrowserTab, screen: Screen) {
  expect_keys_to_fit(tab, screen)
  register = ".drum rect, .dial circle, .dial .scale, .shackle, .placard h2"
  beam = tab.bounding_box(css(".beam"))
  for part in tab.bounding_boxes(css(register)) { expect encloses(beam, part) }

  panel = tab.bounding_box(css("main"))
  others = "header, [role=alert], .gap, dl, .bar, nav, .tag, .draft svg, .key, .dials, .loupe"
  parts = tab.bounding_boxes(css("main :is({register}, {others})"))
  for i, part in parts {
    expect encloses(panel, part) and not parts[..i].any(other => other.overlaps(part))
  }
}

// After the two small phones come a narrow one, and others that are upright and sideways.
const screens: List<Screen> = [
  upright,
  sideways,
  Screen { width: 340, height: 620 },
  Screen { width: 360, height: 640 },
  Screen { width: 414, height: 660 },
  Screen { width: 390, height: 760 },
  Screen { width: 667, height: 331 },
  Screen { width: 932, height: 430 },
]

test "on any phone, nothing hides the gap, the register, her entry or a key" {
  set_time_limit(120s)
  screen = screens[each(0..screens.size)]
  tab = open_on(screen, "tannery", is_left_handed: each(false, true))
  expect_a_clear_view(tab, screen)
  enter(tab, ["872189"])

  // These are plain drums, a locked cupboard, a meter that's upside down, a new one, and dials.
  for label in ["1A", "2B", "3A", "4A", "1B"] {
    tab.click("{label}, unread")
    expect_a_clear_view(tab, screen)
  }

  expect tab.bounding_boxes(css(".dial circle")).all(dial => dial.width >= 64.0)
  for control in ["Keys", "Rush the rest »"] {
    expect_a_clear_view(tab, screen)
    tab.click(control)
  }

  // She's at the result, which has no register.
  expect_keys_to_fit(tab, screen)

  // The dials have a tag for a stop on a walk, and then for a meter that has been read.
  for control in ["Recheck 1A → 3B → 3A → Main", "3B, unusual", "1B, read"] {
    tab.click(control)
    expect_a_clear_view(tab, screen)
  }
}

test "on a small phone, the copy of a held dial hides neither the register nor her entry" {
  set_time_limit(120s)
  screen = each(upright, sideways)
  tab = open_on(screen, "foundry")
  enter(tab, ["61682"])
  for dial in ["Hundreds", "Tens", "Ones", "Tenths"] {
    point(tab, dial, 90.0)
    tab.pointer_down()
    expect tab.count(css(".loupe")) == 1
    expect_a_clear_view(tab, screen)
    tab.pointer_up()
  }
}

test "the notice of a lost round hides nothing on a small phone, even with a failed save's" {
  set_time_limit(120s)
  screen = each(upright, sideways)
  tab = open_on(screen, "foundry")
  tab.store(:unsent, "round", damaged_round)
  expect tab.count(css("main [role=alert]")) == 1
  expect_a_clear_view(tab, screen)
  tab.set_storage_full(true)
  enter(tab, ["61682"])
  expect tab.count(css("main [role=alert]")) == 2
  expect_a_clear_view(tab, screen)
}

fn open_own_building_on(screen: Screen, meters: Str, is_left_handed: Bool = false) -> BrowserTab {
  tab = open_on(screen, "alder", is_left_handed: is_left_handed)
  tab.click("All buildings")
  add_building(tab, meters: meters)
  go_into(tab)
  read_month(tab, "01031.0")
  tab
}

fn expect_both_keys_in_a_clear_view(tab: BrowserTab, screen: Screen) {
  expect_a_clear_view(tab, screen)
  expect encloses(tab.bounding_box(css("main")), tab.bounding_box(css(".readout")))
  for key in ["New meter", "Locked"] {
    expect encloses(tab.bounding_box(css(".beam")), tab.bounding_box(key))
  }
}

test "a small phone shows New meter and Locked with the keys or dials, before and after" {
  set_time_limit(120s)
  screen = each(upright, sideways)
  tab = open_own_building_on(screen, mill_yard, is_left_handed: each(false, true))
  for (label, final, first) in [("1A", "0106.0", "000.5"), ("1B", "001.0", "0000.0")] {
    tab.click("{label}, unread")
    expect_both_keys_in_a_clear_view(tab, screen)
    give_new_meter(tab, final, first)
    expect shown(tab, ".records").starts_with("New at {first}")
    expect_both_keys_in_a_clear_view(tab, screen)
  }
}

test "any phone shows New meter, the estimate and the keys or dials at an estimated home" {
  set_time_limit(120s)
  screen = screens[each(0..screens.size)]
  meters = "Main, 01000.0, 30\nWWWW, 0100.0, 999.9"
  tab = open_own_building_on(screen, meters, is_left_handed: each(false, true))
  read_month(tab, "locked")
  tab.click("WWWW, estimated")
  for is_replaced in [false, true] {
    if is_replaced { give_new_meter(tab, "0106.0", "000.5") }
    expect_a_clear_view(tab, screen)
    for part in [".placard .key", ".tag"] {
      expect encloses(tab.bounding_box(css(".beam")), tab.bounding_box(css(part)))
    }
  }
}

test "any phone has room for a long label, and a second new meter at a home that was locked" {
  set_time_limit(120s)
  screen = screens[each(0..screens.size)]
  tab = open_own_building_on(screen, "Main, 01000.0, 30\nWWWW, 00000.0, 30")
  insist_on_new_meter(tab, "99949.9", "00000.0")
  read_month(tab, "locked")
  close_month(tab)
  read_month(tab, "01061.0")
  for first in ["00000.0", "000.0"] {
    insist_on_new_meter(tab, "99949.9", first)
    expect shown(tab, ".records")
      == "New at {first}, old one used 99949.9 m³, 99949.9 brought forward, ≈ 30.0 already charged"
    expect_both_keys_in_a_clear_view(tab, screen)
    expect tab.bounding_box("Locked").width == tab.bounding_box("New meter").width
  }
}

// Every other home has dials.
fn go_into_largest_building(tab: BrowserTab) {
  tab.click("All buildings")
  homes = List.filled_by(30, i => "W{101 + i}, {"0".repeat(i % 2)}100.0, 10")
  add_building(tab, name: "W".repeat(30), meters: "Main, 01000.0, 300\n" + homes.join("\n"))
  expect not tab.overflows_horizontally(css("html"))
  go_into(tab, name: "W".repeat(30))
  read_month(tab, "01300.0")
}

fn expect_lamp_in_view(tab: BrowserTab, lamp: Str) {
  (row, flag, box) =
    (tab.bounding_box(css("nav")), tab.bounding_box("Result"), tab.bounding_box(lamp))
  expect encloses(row, box) and encloses(row, flag) and not box.overlaps(flag)
}

test "with thirty homes, a small phone shows the current lamp, the keys or dials, and Locked" {
  set_time_limit(120s)
  screen = each(upright, sideways)
  tab = open_on(screen, "alder", is_left_handed: each(false, true))
  go_into_largest_building(tab)
  for i in 0..30 {
    expect current_meter(tab) == "W{101 + i}"
    expect_lamp_in_view(tab, css(".lamp[aria-current]"))
    expect_a_clear_view(tab, screen)
    expect encloses(tab.bounding_box(css(".beam")), tab.bounding_box("Locked"))
    tab.click("Locked")
  }

  // In the next month, each home's screen has to say what was charged too.
  expect_keys_to_fit(tab, screen)
  close_month(tab)
  for entry in ["01600.0", "locked"] {
    read_month(tab, entry)
    expect_a_clear_view(tab, screen)
  }
}

test "she can scroll to the last lamp, and it stays in view through a reload and a turn" {
  set_time_limit(120s)
  tab = open_on(sideways, "alder")
  go_into_largest_building(tab)
  tab.scroll_by(css("nav"), 2000.0, 0.0)
  expect_lamp_in_view(tab, "W130, unread")
  tab.click("W130, unread")
  tab.reload()
  expect_lamp_in_view(tab, "W130, unread")
  tab.resize(upright.width, upright.height)
  expect_lamp_in_view(tab, "W130, unread")
  tab.click("Result")
  expect shown(tab, ".findings h2") == "Not finished"
}

test "a long ledger doesn't push the keys out of a wide window" {
  desk = Screen { width: 1280, height: 800 }
  tab = open_on(desk, "alder")
  go_into_largest_building(tab)
  expect_keys_to_fit(tab, desk)
}

test "the notice of dropped entries hides nothing on a small phone, even with a failed save's" {
  set_time_limit(120s)
  screen = each(upright, sideways)
  tab = open_own_building_on(screen, mill_yard)
  tab.set_storage_full(true)
  read_month(tab, "0111.0")
  tab.set_storage_full(false)
  read_month(open_tab(tab.address()), "0112.0")
  expect tab.count(css("main [role=alert]")) == 1
  expect_both_keys_in_a_clear_view(tab, screen)
  tab.set_storage_full(true)
  tab.click("2A, unread")
  expect tab.count(css("main [role=alert]")) == 2
  expect_both_keys_in_a_clear_view(tab, screen)
}
