import test_tabs { BrowserTab, css }
import ./reader {
  current_meter, gap, open_building, open_mill_yard, read_month, shown, tap_digits, type_month,
}

with test_tabs

fn press_each(tab: BrowserTab, keys: Str) {
  for key in keys.words() { tab.press(key) }
}

// Reduced motion moves a test to Chromium, whose focus is what matters here.
test "after a click on Undo, Enter on a short reading undoes nothing, until she tabs to Undo" {
  tab = open_building("alder")
  tab.set_reduced_motion(true)
  type_month(tab, "128759 04657 13034 08937")
  tab.click("Undo")
  type_month(tab, "8397")
  expect current_meter(tab) == "2A" and shown(tab, ".draft") == "8397._"
  expect gap(tab) == "15.3" and tab.is_visible("1B, read")
  press_each(tab, "backspace backspace backspace backspace")
  type_month(tab, "08397")
  expect gap(tab) == "10.2"

  for _ in 0..40 {
    if not tab.is_focused("Undo") { tab.press("shift+tab") }
  }

  tab.press("enter")
  expect current_meter(tab) == "2A" and gap(tab) == "15.3"
}
