import test_tabs { BrowserTab, css }
import ./reader {
  current_meter, enter, gap, open_building, open_month_two, read_month, shown, tap_digits,
}

with test_tabs

// Where each part starts and ends, in tenths of a cubic meter, if the bar stands for `whole`.
fn spans(tab: BrowserTab, selector: Str, whole: F64) -> List<(Int, Int)> {
  bar = tab.bounding_box(css(".bar"))
  tab.bounding_boxes(css(selector)).map(part => {
    ends = [part.x, part.x + part.width].map(
      x => ((x - bar.x) / bar.width * whole).round().to_int_clamped(0, 9999)
    )
    (ends[0], ends[1])
  })
}

test "each entry takes its home's use out of the bar" {
  tab = open_building("alder")
  tab.set_reduced_motion(true)
  expect tab.is_disabled("1A, unread")
  enter(tab, ["128759"])
  expect gap(tab) == "35.3" and spans(tab, ".water", 363.0) == [(0, 353)]
  enter(tab, ["04657", "13034"])
  expect gap(tab) == "15.3" and shown(tab, ".gauge dd") == "35.3 m³ | 20.0 m³ | 1.0 m³"
  expect spans(tab, ".share", 363.0)[..2] == [(0, 84), (84, 200)]
  expect spans(tab, ".water", 363.0) == [(200, 353)]
  expect spans(tab, ".target", 363.0) == [(343, 363)]
}

test "homes that use more than came in overflow the bar" {
  tab = open_building("alder")
  tab.set_reduced_motion(true)
  enter(tab, ["128759", "04657", "13304"])
  expect gap(tab) == "−11.7" and spans(tab, ".excess", 470.0) == [(353, 470)]
  expect tab.is_visible("1B, unusual")
}

test "an estimate marks the totals, and undo takes the mark away" {
  tab = open_building("heron")
  enter(tab, ["402647", "33242"])
  before = tab.screen()
  expect shown(tab, ".locked .figure") == "≈ 7.4"
  tab.click("Use the estimate")
  enter(tab, ["27723"])
  expect gap(tab) == "≈ 25.5" and shown(tab, ".gauge dd") == "52.9 m³ | ≈ 27.4 m³ | ≈ 3.3 m³"
  expect shown(tab, ".share.hatched") == "1B" and tab.count(css(".water.hatched")) == 1

  tab.reload()
  tab.click("Undo")
  tab.click("Undo")
  expect tab.screen() == before and gap(tab) == "43.7"
}

test "she can skip ahead to a replaced meter, whose old one's water counts too" {
  tab = open_building("heron")
  enter(tab, ["402647"])
  tab.click("3A, unread")
  tap_digits(tab, "00048")
  expect shown(tab, ".records") == "New at 0000.3, old one used 5.3 m³"
  expect shown(tab, ".preview") == "Used 9.8 m³"
  tab.click("Enter")
  expect gap(tab) == "43.1" and current_meter(tab) == "3B"
  tab.click("Result")
  expect shown(tab, ".findings h2") == "Not finished"
  tab.click("Go on to 1A")
  expect current_meter(tab) == "1A"
}

test "the glowing figure draws the gap, with its estimate mark" {
  tab = open_building("heron")
  enter(tab, ["402209"])
  tab.click("1B, unread")
  tab.click("Use the estimate")
  expect gap(tab) == "≈ 1.7"
  drawn = [1, 3, 4, 5].map(n => tab.attribute(css(".gap g:nth-of-type({n}) .lit"), "d") else "")
  expect drawn == [
    "M1 12q3.5 -4 7 0t7 0M1 20q3.5 -4 7 0t7 0",
    "M15 3.5v9M15 17.5v9",
    "M0 29h.1",
    "M3.5 1h9M15 3.5v9M15 17.5v9",
  ]
}

test "the bar's overflow is marked if an estimate went into it" {
  tab = open_building("heron")
  enter(tab, ["402218", "33242"])
  tab.click("Use the estimate")
  expect gap(tab) == "≈ −6.6" and tab.count(css(".excess.hatched")) == 1
}

test "each total that's drawn or printed is marked exactly while a home is estimated" {
  tab = open_building("heron")
  tab.resize(1280, 800)

  // These leave water over, no gap, or an overflow that comes with the estimate or before it.
  enter(tab, [each("402647", "402284", "402218", "402128"), "33242"])
  expect tab.count(css(".hatched")) == 0 and not shown(tab, ".gauge, .sum").contains("≈")
  tab.click("Use the estimate")
  expect tab.count(css(".bar > :not(.share, .hatched)")) == 0
  expect tab.texts(css(".gap .segments, .gauge dd, .sum small + span"))
      .map(total => total.starts_with("≈"))
    == [true, false, true, true, true, true, false]
}

test "a credit adds to the bar's water, and no home's share lies over another's" {
  tab = open_month_two()
  tab.set_reduced_motion(true)
  read_month(tab, "01061.0")
  tab.click("1B, unread")
  read_month(tab, "998.2")
  expect gap(tab) == "≈ 35.0" and spans(tab, ".water.hatched", 380.0) == [(0, 350)]
  read_month(tab, "0323.0 0121.0")
  expect spans(tab, ".share", 380.0) == [(0, 100), (100, 100), (100, 215)]
  expect gap(tab) == "≈ 13.5" and spans(tab, ".water.hatched", 380.0) == [(215, 350)]
  expect spans(tab, ".target.hatched", 380.0) == [(320, 380)]
}
