import test_tabs { css }
import ./reader {
  add_building, current_meter, enter, go_into, open_building, open_mill_yard, shown, tap_digits,
}

with test_tabs

test "a reading can be entered once all its digits are typed" {
  tab = open_building("alder")
  tap_digits(tab, "12877")
  expect shown(tab, ".draft") == "12877._" and tab.is_disabled("Enter")
  tab.click("Erase")
  tap_digits(tab, "591")
  expect shown(tab, ".draft") == "12875.9"
  expect shown(tab, ".readout p") == "Last 12840.6 | usually 34.6 | Used 35.3 m³"

  tab.double_click("Enter")
  expect tab.texts(css(".drum text")) == ["0", "4", "6", "5", "7"]
  expect shown(tab, ".draft") == "____._"
  tab.click("Undo")
  expect tab.is_disabled("Undo")
}

test "a reading below the last one is shown as behind, or as a rollover, before it's entered" {
  (digits, preview) = each(
    ("04567", "Used −0.6 m³, a credit, behind, unusual"),
    ("04067", "Used 9949.4 m³, rolled over, unusual"),
  )
  tab = open_building("alder")
  enter(tab, ["128759"])
  tap_digits(tab, digits)
  expect shown(tab, ".preview") == preview
}

test "half a reading doesn't follow her to another building" {
  tab = open_building("alder")
  tap_digits(tab, "128")
  tab.click("All buildings")
  tab.click(css("strong", text: "Heron Wharf"))
  expect shown(tab, ".draft") == "_____._"
}

test "half a reading doesn't follow her to another of her buildings whose meter is just alike" {
  tab = open_mill_yard()
  tap_digits(tab, "010")
  tab.click("All buildings")
  add_building(tab, name: "Mill Lane")
  go_into(tab, name: "Mill Lane")
  expect shown(tab, ".draft") == "_____._"
}

test "Enter moves under the left thumb, and stays there" {
  tab = open_building("alder")
  expect tab.bounding_box("Enter").x > tab.bounding_box(css(".zero")).x
  tab.click("More")
  tab.click("Keypad for the left thumb")
  tab.reload()
  expect tab.bounding_box("Enter").x < tab.bounding_box(css(".zero")).x
}

test "the history's bars are the last five months, and then this one" {
  tab = open_building("alder")
  tab.set_reduced_motion(true)
  enter(tab, ["128759"])
  tap_digits(tab, "04673")
  full = tab.bounding_box(css(".history")).height
  heights = tab.bounding_boxes(css(".history i")).map(bar => (100.0 * bar.height / full).round())
  expect heights == [70.0, 90.0, 80.0, 85.0, 79.0, 100.0]
}

test "entered digits don't stay on the pad, where one more press would confirm them" {
  tab = open_building("alder")
  enter(tab, ["128759"])
  tab.click("Main, read")
  expect shown(tab, ".draft") == "_____._" and tab.is_disabled("Enter")
}

test "undoing or starting over leaves no half-typed reading behind" {
  tab = open_building("alder")
  enter(tab, ["128759"])
  tab.click("Main, read")
  tap_digits(tab, "128")
  expect shown(tab, ".draft") == "128__._"
  if each(true, false) {
    tab.click("Undo")
  } else {
    tab.click("More")
    tab.click("Start this building over")
  }

  expect current_meter(tab) == "Main" and shown(tab, ".draft") == "_____._"
}

test "half a reading waits at its meter while she uses the estimate at a locked cupboard" {
  tab = open_building("heron")
  enter(tab, ["402647"])
  tap_digits(tab, "332")
  tab.click("1B, unread")
  tab.press("7")
  for control in ["Use the estimate", "1A, unread"] { tab.click(control) }
  expect shown(tab, ".draft") == "332_._"
}
