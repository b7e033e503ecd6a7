import test_tabs { BrowserTab, css }
import ./reader {
  current_meter, enter, final_field, first_field, gap, open_building, open_mill_yard, read_month,
  shown, tap_digits, type_month,
}

with test_tabs

fn press_each(tab: BrowserTab, keys: Str) {
  for key in keys.words() { tab.press(key) }
}

test "a visit can be typed on a keyboard, even at a dial meter" {
  tab = open_building("foundry")
  press_each(tab, "6 1 6 9 backspace 8 2 enter enter 2 7 8 9 enter 0 0 4 7 enter")
  expect gap(tab) == "28.6" and current_meter(tab) == "2A"
  tab.press("ctrl+z")
  expect gap(tab) == "37.1" and current_meter(tab) == "1B"
}

test "the keyboard still works once the Enter key that had the focus is disabled" {
  tab = open_building("alder")

  // This moves the test to Chromium, whose focus is what matters here.
  tab.set_reduced_motion(true)
  press_each(tab, "1 2 8 7 5 9 enter 0 4 6 5 5 backspace 7 enter")
  expect gap(tab) == "26.9"
}

test "holding Ctrl+Z undoes just one step" {
  tab = open_building("alder")
  enter(tab, ["128759", "04657", "13034"])
  tab.key_down("Control")
  tab.key_down("z")
  for _ in 0..5 { tab.key_repeat("z") }
  expect gap(tab) == "26.9"
}

// Reduced motion moves a test to Chromium, whose focus is what matters here.
test "after a click on Undo, Enter on a short reading undoes nothing, until she tabs to Undo" {
  tab = open_building("alder")
  tab.set_reduced_motion(true)
  type_month(tab, "128759 04657 13034 08937")
  tab.click("Undo")
  type_month(tab, "8397")
  expect current_meter(tab) == "2A" and shown(tab, ".draft") == "8397._"
  expect gap(tab) == "15.3" and tab.is_visible("1B, read")
  press_each(tab, "backspace backspace backspace backspace")
  type_month(tab, "08397")
  expect gap(tab) == "10.2"

  for _ in 0..40 {
    if not tab.is_focused("Undo") { tab.press("shift+tab") }
  }

  tab.press("enter")
  expect current_meter(tab) == "2A" and gap(tab) == "15.3"
}

// She's at 1B, on its keys, with a locked home and some undo steps behind her.
fn open_at_1b() -> BrowserTab {
  tab = open_mill_yard()
  tab.set_reduced_motion(true)
  read_month(tab, "01031.0 locked")
  tab.click("Keys")
  tab
}

// Every control that the screen offers, with one digit standing for all ten.
fn controls(tab: BrowserTab) -> List<Text> {
  named = tab.screen().split('[').list()[1..].map(rest => "{rest.cut(']').0.cut(':').0}")
  named.filter(name => not name.ends_with("disabled") and (name.size > 1 or name == "7"))
}

test "whatever she clicks, before typing or after, Enter enters her reading or does nothing" {
  set_time_limit(120s)
  tab = open_at_1b()
  offered = controls(tab)
  expect offered.has("Undo") and offered.has("1A, estimated") and offered.has("7")
  control = offered[each(0..offered.size)]
  (before, after) = each(("", "0"), ("0", ""), ("0 0 3 4", ""))
  press_each(tab, before)
  tab.click(control)
  if control == "New meter" or (control == "More" and each(true, false)) { tab.press("escape") }
  press_each(tab, after)

  // Some of them take her away from the reading.
  if not shown(tab, ".draft").contains("0") { return }
  (screen, is_whole) = (tab.screen(), tab.is_enabled("Enter"))
  tab.press("enter")
  if is_whole {
    expect gap(tab) == "≈ 12.6" and current_meter(tab) == "2A"
  } else {
    expect tab.screen() == screen
  }
}

test "in the middle of a reading, Enter doesn't press a menu item that she has clicked" {
  tab = open_at_1b()
  tab.press("0")
  for control in ["More", "Keypad for the left thumb"] { tab.click(control) }
  tab.press("enter")
  expect tab.count(css(".left-handed")) == 1 and shown(tab, ".draft") == "0__._"
}

test "a control that she reaches by the keyboard works by Enter, even in the middle of a reading" {
  set_time_limit(120s)
  tab = open_at_1b()
  press_each(tab, "0 tab enter enter")
  expect shown(tab, ".draft") == "011._"
  tab.click("More")
  press_each(tab, "end enter")
  expect current_meter(tab) == "Main" and gap(tab) == "__._"
}

test "Enter in the form for a new meter saves that, and doesn't enter the reading on the pad" {
  tab = open_mill_yard()
  tab.set_reduced_motion(true)
  read_month(tab, "01031.0")
  tap_digits(tab, "00055")
  tab.click("New meter")
  tab.type(final_field, "0106.0")
  tab.type(first_field, "0000.5")
  tab.press_in(first_field, "enter")
  expect shown(tab, ".records") == "New at 0000.5, old one used 6.0 m³"
  expect current_meter(tab) == "1A" and shown(tab, ".draft") == "____._" and gap(tab) == "31.0"
}

test "at a locked cupboard, digits and Backspace do nothing, and Enter uses the estimate" {
  tab = open_building("heron")
  tab.set_reduced_motion(true)
  type_month(tab, "402647 33242")
  expect shown(tab, ".locked h2") == "1B is locked"
  before = tab.screen()
  always(() => tab.screen() == before, () => press_each(tab, "1 8 backspace"))
  tab.press("enter")
  expect current_meter(tab) == "2A" and shown(tab, ".draft") == "____._" and gap(tab) == "≈ 36.3"
}

test "at a dial that she has tabbed to, Enter enters a whole reading, unless Shift is held" {
  set_time_limit(120s)
  tab = open_at_1b()
  press_each(tab, "0 0 3 4")
  tab.click("Dials")
  tab.focus("Tens")
  press_each(tab, "tab shift+enter")
  expect tab.is_focused("Ones") and current_meter(tab) == "1B"
  tab.press("enter")
  expect gap(tab) == "≈ 12.6" and current_meter(tab) == "2A"
}

test "if she presses the keypad's digits by Enter, the last one passes the focus to the Enter key" {
  set_time_limit(120s)
  tab = open_at_1b()
  press_each(tab, "0 tab enter enter enter")
  expect shown(tab, ".draft") == "011.1" and tab.is_focused("Enter")
  tab.press("enter")
  expect gap(tab) == "≈ 4.9" and current_meter(tab) == "2A"
}

test "with nothing on the pad, Enter presses the control that she last clicked, Undo too" {
  tab = open_building("alder")
  tab.set_reduced_motion(true)
  type_month(tab, "128759 04657 13034")
  tab.click("Undo")
  tab.press("enter")
  expect current_meter(tab) == "1A" and gap(tab) == "35.3"
}
