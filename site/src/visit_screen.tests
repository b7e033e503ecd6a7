import test_tabs { BoundingBox, BrowserTab, css }
import ./reader { drag, enter, gap, open_building, tap_digits }

with test_tabs

data Screen { width: Int, height: Int }

const upright = Screen { width: 375, height: 553 }
const sideways = Screen { width: 760, height: 360 }

fn open_on(screen: Screen, building: Str, is_left_handed: Bool = false) -> BrowserTab {
  tab = open_building(building)
  tab.set_reduced_motion(true)
  tab.resize(screen.width, screen.height)
  if is_left_handed {
    tab.click("More")
    tab.click("Keypad for the left thumb")
    tab.press("escape")
  }

  tab
}

fn encloses(outer: BoundingBox, inner: BoundingBox) -> Bool {
  outer.x <= inner.x
    and outer.y <= inner.y
    and inner.x + inner.width <= outer.x + outer.width
    and inner.y + inner.height <= outer.y + outer.height
}

fn expect_keys_to_fit(tab: BrowserTab, screen: Screen) {
  window = BoundingBox { x: 0.0, y: 0.0, width: F64(screen.width), height: F64(screen.height) }

  // A test's click scrolls to its key, so the page as a whole has to fit too.
  expect encloses(window, tab.bounding_box(css(".app")))
  for key in tab.bounding_boxes(css(".key, .knob")) {
    expect encloses(window, key) and min(key.width, key.height) >= 44.0
  }
}

test "a drum meter is read by the keys on a small phone, either way up and with either hand" {
  (screen, is_left_handed) = (each(upright, sideways), each(false, true))
  tab = open_on(screen, "alder", is_left_handed: is_left_handed)
  enter(tab, ["128759"])
  tap_digits(tab, "04657")
  expect_keys_to_fit(tab, screen)
  expect (tab.bounding_box("Enter").x < 20.0) == is_left_handed
  tab.click("Enter")
  expect gap(tab) == "26.9"
}

test "a dial meter is read by the dials on a small phone, either way up and with either hand" {
  (screen, is_left_handed) = (each(upright, sideways), each(false, true))
  tab = open_on(screen, "foundry", is_left_handed: is_left_handed)
  enter(tab, ["61682"])
  rush = tab.bounding_box("Rush the rest »")
  expect not tab.bounding_boxes(css(".dial circle")).any(dial => dial.overlaps(rush))
  for (dial, degrees) in [("Hundreds", -97.0), ("Tens", 281.0), ("Ones", 40.0), ("Tenths", 324.0)] {
    drag(tab, dial, degrees)
  }

  expect_keys_to_fit(tab, screen)
  expect (tab.bounding_box("Enter").x < 20.0) == is_left_handed
  tab.click("Enter")
  expect gap(tab) == "37.1"
}
