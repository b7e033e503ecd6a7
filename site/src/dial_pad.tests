import test_tabs { BrowserTab, css, open_blank_tab }
import ./reader { current_meter, drag, enter, gap, open_building, point, shown, spot, tap_digits }

with test_tabs

fn rotations(tab: BrowserTab, dial: Str) -> List<Text?> {
  List.filled_by(4, i => tab.attribute(css("{dial}:nth-of-type({i + 1}) .hand"), "transform"))
}

test "hands that roughly match the meter's give its reading" {
  tab = open_building("foundry")
  enter(tab, ["61682"])
  expect tab.is_disabled("Enter")
  expect rotations(tab, ".dial")
    == ["rotate(-97.2)", "rotate(280.8)", "rotate(-320.4)", "rotate(324.0)"]
  drag(tab, "Hundreds", -105.0)
  drag(tab, "Tens", 288.0)
  drag(tab, "Ones", -312.0)
  expect tab.is_disabled("Enter") and shown(tab, ".preview").ends_with(", 1 to go")
  drag(tab, "Tenths", 331.0)
  point(tab, "Tenths", 90.0)
  expect shown(tab, ".draft") == "278.9"
  tab.click("Enter")
  expect gap(tab) == "37.1" and tab.is_disabled("Enter")
}

test "a drag that's interrupted puts its hand back, and a second finger is ignored" {
  tab = open_blank_tab()
  tab.add_touch_screen()
  tab.visit("/?building=foundry")
  enter(tab, ["61682"])
  tab.click("Keys")
  tap_digits(tab, "2789")
  tab.click("Dials")
  expect rotations(tab, ".knob") == rotations(tab, ".dial")

  (x, y) = spot(tab, "Tenths", 288.0, 0.4)
  tab.finger_down("Tenths", x, y)
  tab.finger_down("Tenths", 70.0, 60.0, finger: 2)
  expect shown(tab, ".draft") == "278.8" and tab.count(css(".loupe")) == 1
  tab.cancel_touch()
  expect shown(tab, ".draft") == "278.9" and tab.count(css(".loupe")) == 0
  tab.click("Reset")
  expect tab.is_disabled("Enter")
  tab.finger_down("Tenths", x, y)
  tab.cancel_touch()
  expect tab.is_disabled("Enter")
}

test "the keyboard turns the hands, here through a rollover" {
  tab = open_building("foundry")
  enter(tab, ["61682"])
  tab.click("1B, unread")
  for dial in ["Hundreds", "Tens"] { tab.press_in(dial, "up") }
  for _ in 0..5 { tab.press_in("Ones", "PageUp") }
  tab.press_in("Ones", "left")
  for _ in 0..3 { tab.press_in("Tenths", "PageDown") }
  expect shown(tab, ".preview") == "Used 8.5 m³, rolled over"
  tab.press("enter")
  expect gap(tab) == "35.7" and current_meter(tab) == "2A"
}

test "one hand that's dragged past zero changes two digits, and is still suggested" {
  tab = open_building("foundry")
  enter(tab, ["61682"])
  tab.click("Keys")
  enter(tab, ["2789", "0047", "5428", "7493"])
  tab.click("Dials")

  // The meter shows 118.2, and she puts the hand for ones on the wrong side of its dial.
  drag(tab, "Hundreds", -40.0)
  drag(tab, "Tens", 65.0)
  drag(tab, "Ones", -65.0)
  drag(tab, "Tenths", 72.0)
  tab.click("Enter")
  expect tab.texts(css(".guess")).has("3A 122.2 may be 118.2")
}
