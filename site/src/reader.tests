// What a person does with the page, for the page tests to share.
import test_tabs { BoundingBox, BrowserTab, css, open_tab, role }

// The main meter can't be estimated, so this save can't be read.
pub const damaged_round = `{"visits":{"alder":{"past":[],"now":`
  + `{"tally":{"entries":{"Main":"estimated"}},"at":"1A","walk":[]}}}}`

pub const cant_save = "This browser can’t save. Keep the page open."

pub fn open_building(id: Str) -> BrowserTab {
  tab = open_tab("/?building={id}")
  tab.resize(390, 760)
  tab
}

pub fn tap_digits(tab: BrowserTab, digits: Str) {
  for digit in digits.chars { tab.click(role(:button, "{digit}")) }
}

pub fn enter(tab: BrowserTab, readings: [Str]) {
  for digits in readings {
    tap_digits(tab, digits)
    tab.click("Enter")
  }
}

// Types what the meter in the torch's beam shows.
pub fn enter_rightly(tab: BrowserTab) {
  showing = tab.name_of(css(".torch")).cut_last(' ').1 else panic("the meter has no name")
  if tab.is_visible("Keys") { tab.click("Keys") }
  enter(tab, [showing.replace(".", "")])
}

// The text of all that the selector matches.
pub fn shown(tab: BrowserTab, selector: Str) -> Text { tab.texts(css(selector)).join(" | ") }

pub fn gap(tab: BrowserTab) -> Text { shown(tab, ".gap .segments") }

pub fn current_meter(tab: BrowserTab) -> Text { shown(tab, ".lamp[aria-current] span") }

// The ledger's rows, whose cells are the meter, its last reading, its entry and its use.
pub fn ledger_rows(tab: BrowserTab) -> List<List<Text>> {
  tab.texts(css("td")).chunks(4).map(cells => cells.map(cell => cell))
}

pub fn ledger_lines(tab: BrowserTab) -> List<Text> { ledger_rows(tab).map(row => row.join(" | ")) }

pub fn window_box(width: Int, height: Int) -> BoundingBox {
  BoundingBox { x: 0.0, y: 0.0, width: F64(width), height: F64(height) }
}

pub fn encloses(outer: BoundingBox, inner: BoundingBox) -> Bool {
  outer.x <= inner.x
    and outer.y <= inner.y
    and inner.x + inner.width <= outer.x + outer.width
    and inner.y + inner.height <= outer.y + outer.height
}

// A spot on a dial, at an angle that's clockwise from the top. A reach over 0.5 is outside it.
pub fn spot(tab: BrowserTab, dial: Str, degrees: F64, reach: F64) -> (F64, F64) {
  size = tab.bounding_box(dial).width
  radians = degrees.to_radians()
  (size * (0.5 + reach * radians.sin()), size * (0.5 - reach * radians.cos()))
}

pub fn point(tab: BrowserTab, dial: Str, degrees: F64, reach: F64 = 0.4) {
  (x, y) = spot(tab, dial, degrees, reach)
  tab.point_at(dial, x, y)
}

pub fn drag(tab: BrowserTab, dial: Str, degrees: F64) {
  point(tab, dial, 0.0)
  tab.pointer_down()
  point(tab, dial, degrees, reach: 0.6)
  tab.pointer_up()
}

pub const mill_yard = "Main, 01000.0, 30.0\n1A, 0100.0, 10.0\n1B, 995.0, 8.2\n2A, 0300.0, 12.0"

pub fn add_building(tab: BrowserTab, name: Str = "Mill Yard", meters: Str = mill_yard) {
  tab.click("Add a building")
  tab.type("Name", name)
  tab.type("Allowed gap", "1.0")
  tab.type("Meters", meters)
  tab.click("Add")
}

pub fn go_into(tab: BrowserTab, name: Str = "Mill Yard") { tab.click(css("strong", text: name)) }

pub fn open_mill_yard() -> BrowserTab {
  tab = open_tab("/")
  tab.resize(390, 760)
  add_building(tab)
  go_into(tab)
  tab
}

// Enters each word of `entries` by the keys, as in "01031.0 locked".
pub fn read_month(tab: BrowserTab, entries: Str) {
  for entry in entries.words() {
    if tab.is_visible("Keys") { tab.click("Keys") }
    if entry == "locked" { tab.click("Locked") } else { enter(tab, [entry.replace(".", "")]) }
  }
}

// The same on a keyboard, which takes a test much less time in a large building.
pub fn type_month(tab: BrowserTab, entries: Str) {
  for entry in entries.words() {
    if entry == "locked" {
      tab.click("Locked")
    } else {
      for digit in entry.replace(".", "").chars { tab.press("{digit}") }
      tab.press("enter")
    }
  }
}

pub const final_field = "Old meter’s final reading"
pub const first_field = "New meter’s first reading"

pub fn give_new_meter(tab: BrowserTab, final: Str, first: Str) {
  tab.click("New meter")
  tab.type(final_field, final)
  tab.type(first_field, first)
  tab.click("Save")
}

pub fn insist_on_new_meter(tab: BrowserTab, final: Str, first: Str) {
  give_new_meter(tab, final, first)
  tab.click("Yes, save it")
}

pub const month_one = "01031.0 0111.0 locked 0311.5"

// The gap, the main, the homes, the allowed gap, and the verdict if she's at the result.
pub fn figures(tab: BrowserTab) -> Text {
  shown(tab, ".gap .segments, .gauge dd, .findings h2").replace(" m³", "")
}

pub fn close_month(tab: BrowserTab) {
  tab.click("Close the month")
  tab.click("Yes, close it")
}

pub fn open_month_two() -> BrowserTab {
  tab = open_mill_yard()
  read_month(tab, month_one)
  close_month(tab)
  tab
}
