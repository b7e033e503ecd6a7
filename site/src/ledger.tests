import random
import test_tabs { BrowserTab, css, open_tab }
import ./reader {
  add_building, close_month, current_meter, encloses, enter, enter_rightly, go_into, ledger_lines,
  ledger_rows, open_building, shown, type_month, window_box,
}
import ./rules/listing { max_homes }
import ./street

with test_tabs

fn read_heron_wharf() -> BrowserTab {
  tab = open_building("heron")
  enter(tab, ["402647", "33242"])
  tab.click("Use the estimate")
  enter(tab, ["27723", "29547", "00048", "15143"])
  tab
}

test "the ledger has a line for each meter, on a phone and on a desk" {
  tab = read_heron_wharf()
  tab.resize(each(390, 1280), 800)
  expect ledger_lines(tab) == [
    "Main | 40211.8 | 40264.7 | 52.9",
    "1A | 3315.0 | 3324.2 | 9.2",
    "1B | 1880.4 | locked | ≈ 7.4",
    "2A | 2761.5 | 2772.3 | 10.8",
    "2B | 2948.0 | 2954.7 | 6.7",
    "3A | new 0000.3 | 0004.8 | 9.8",
    "3B | 1506.2 | 1514.3 | 8.1",
  ]
  expect shown(tab, ".sum") == "Homes ≈ 52.0 m³ + Gap ≈ 0.9 m³ = Main 52.9 m³"
}

test "an estimate is marked in the copied report, and on the street" {
  tab = read_heron_wharf()
  tab.click("Copy report")
  expect tab.copied() == """
    Heron Wharf: Balanced
    The gap of ≈ 0.9 m³ is within what’s allowed.

    Main: 40211.8 → 40264.7, 52.9 m³
    1A: 3315.0 → 3324.2, 9.2 m³
    1B: 1880.4 → locked, ≈ 7.4 m³
    2A: 2761.5 → 2772.3, 10.8 m³
    2B: 2948.0 → 2954.7, 6.7 m³
    3A: new 0000.3 → 0004.8, 9.8 m³
    3B: 1506.2 → 1514.3, 8.1 m³

    Homes ≈ 52.0 + gap ≈ 0.9 = main 52.9 m³

    1B was locked, so ≈ 7.4 m³ is an estimate, and the gap rests on it.
    3A has a new meter, and its use includes 5.3 m³ from the old one.
    """
  expect tab.is_visible("The report is copied.")
  tab.click("Leave the building")
  expect tab.texts(css(".standing"))[2] == "Balanced gap ≈ 0.9 m³"
  expect tab.count(css(".window.estimated")) == 1 and tab.count(css(".window.read")) == 6
}

test "a wide window's ledger hides the stops of a walk, until she gives it up" {
  tab = open_building("alder")
  tab.resize(1280, 800)
  enter(tab, ["128759", "04657", "13304", "08397", "20869"])
  tab.click("Recheck 1B → Main")
  expect ledger_lines(tab)[..3]
    == ["Main | 12840.6 | reread | ?", "1A | 0457.3 | 0465.7 | 8.4", "1B | 1291.8 | reread | ?"]
  expect shown(tab, ".sum") == "Homes 61.9 m³ + Gap −26.6 m³ = Main 35.3 m³"
  tab.click("Result")
  expect ledger_lines(tab)[..3] == [
    "Main | 12840.6 | 12875.9 | 35.3",
    "1A | 0457.3 | 0465.7 | 8.4",
    "1B | 1291.8 | 1330.4 | 38.6",
  ]
}

test "on any walk, the page shows a reading exactly when its meter isn't a stop that's ahead" {
  building = street.buildings[each(0..street.buildings.size)]
  tab = open_building(building.id)
  tab.resize(1280, 800)
  enter_rightly(tab)
  tab.click("Rush the rest »")
  while shown(tab, ".findings h2") == "Recheck needed" {
    before = ledger_rows(tab)
    tab.click(css(".next .go"))
    tab.reload()
    while tab.is_visible(css(".torch")) {
      (ahead, page) = (tab.texts(css(".on-walk span")), shown(tab, ".app"))
      now = ledger_rows(tab)
      for i, cells in now {
        expect (cells[2..] == ["reread", "?"]) == ahead.has(cells[0])

        // If she confused two neighbors, a stop's entry may rightly be on the other's line.
        entry = before[i][2]
        if ahead.has(cells[0]) and not now.any(row => row.has(entry)) {
          expect not page.contains(entry)
        }
      }

      enter_rightly(tab)
    }
  }
}

fn open_long_row(homes: Int = 30) -> BrowserTab {
  tab = open_tab("/")
  tab.resize(1280, 800)
  listed = List.filled_by(homes, i => "H{i + 1}, 0100.0, 10.0")
  add_building(tab, name: "Long Row", meters: "Main, 01000.0, 300.0\n" + listed.join("\n"))
  go_into(tab, name: "Long Row")
  tab
}

// Main as 01300.0, and each home as 0110.0, but for the one with the `other` entry.
fn read_long_row(tab: BrowserTab, home: Int = 1, other: Str = "0110.0") {
  type_month(tab, "01300.0 {"0110.0 ".repeat(home - 1)}{other} {"0110.0 ".repeat(30 - home)}")
}

fn usual_lines(homes: Int) -> List<Text> {
  List.filled_by(homes, i => "H{i + 1} | 0100.0 | 0110.0 | 10.0")
}

test "scrolling alone reaches each of thirty homes' lines and then the sum, on any screen" {
  set_time_limit(120s)
  (width, height, pane) =
    each((375, 553, ".findings"), (760, 360, ".findings"), (1280, 800, "aside"))
  tab = open_long_row()
  tab.resize(width, height)
  read_long_row(tab)
  expect shown(tab, ".findings h2") == "Balanced"
  expect ledger_lines(tab) == ["Main | 01000.0 | 01300.0 | 300.0"] + usual_lines(30)
  expect shown(tab, ".sum") == "Homes 300.0 m³ + Gap 0.0 m³ = Main 300.0 m³"

  window = window_box(width, height)
  view = tab.bounding_box(css(pane))
  expect encloses(window, view)

  // Each turn of the wheel is short enough that no line can slip past unseen.
  var reached = List<Int>()
  for _ in 0..15 {
    for i, box in tab.bounding_boxes(css("tr:has(td), .sum")) {
      if encloses(view, box) and not reached.has(i) { reached.push(i) }
    }

    tab.scroll_by(css(pane), 0.0, 100.0)
  }

  expect reached == List.filled_by(32, i => i)
}

test "the ledger has the last of twenty-five homes" {
  set_time_limit(120s)
  tab = open_long_row(homes: 25)
  type_month(tab, "01250.0 " + "0110.0 ".repeat(25))
  expect ledger_lines(tab) == ["Main | 01000.0 | 01250.0 | 250.0"] + usual_lines(25)
  expect shown(tab, ".sum") == "Homes 250.0 m³ + Gap 0.0 m³ = Main 250.0 m³"
}

test "a late home's line is marked when it's locked, and again when it's caught up" {
  set_time_limit(120s)
  tab = open_long_row()
  read_long_row(tab, home: 27, other: "locked")
  expect ledger_lines(tab).get(27) == "H27 | 0100.0 | locked | ≈ 10.0"
  expect shown(tab, ".sum") == "Homes ≈ 300.0 m³ + Gap ≈ 0.0 m³ = Main 300.0 m³"
  expect tab.texts(css(".gauge dd")).last() == "≈ 3.5 m³"
  close_month(tab)
  type_month(tab, "01600.0 " + "0120.0 ".repeat(30))
  expect ledger_lines(tab).get(27) == "H27 | 0100.0 | 0120.0 | ≈ 10.0"
  expect ledger_lines(tab).get(30) == "H30 | 0110.0 | 0120.0 | 10.0"
}

test "a late home's line is hidden while it's a stop, and then has its new reading" {
  set_time_limit(120s)
  tab = open_long_row()
  read_long_row(tab, home: 28, other: "0117.0")
  expect ledger_lines(tab).get(28) == "H28 | 0100.0 | 0117.0 | 17.0"
  expect shown(tab, ".sum") == "Homes 307.0 m³ + Gap −7.0 m³ = Main 300.0 m³"
  tab.click(css(".next .go"))
  expect ledger_lines(tab).get(28) == "H28 | 0100.0 | reread | ?"
  expect current_meter(tab) == "H28"
  type_month(tab, "0110.0")
  expect ledger_lines(tab).get(28) == "H28 | 0100.0 | 0110.0 | 10.0"
}

test "the last home's line has dashes until it's read, and again after an undo" {
  tab = open_long_row()
  type_month(tab, "01300.0")
  expect ledger_lines(tab).size == 31 and ledger_lines(tab)[30] == "H30 | 0100.0 | – | –"
  tab.click("H30, unread")
  type_month(tab, "0110.0")
  expect ledger_lines(tab)[30] == "H30 | 0100.0 | 0110.0 | 10.0"
  tab.click("Undo")
  expect ledger_lines(tab)[30] == "H30 | 0100.0 | – | –"
}

// A printed volume, such as "≈ −8.4 m³", in tenths. An unread meter's dash counts for nothing.
fn tenths_in(figure: Str) -> Int {
  if figure == "–" { return 0 }
  number = figure.replace("≈ ", "").replace(" m³", "").replace("−", "-").replace(".", "")
  number.to_int() else panic("{figure} isn't a volume")
}

fn expect_a_whole_ledger(tab: BrowserTab, labels: List<Text>) {
  rows = ledger_rows(tab).map(cells => (cells[0], cells[3]))
  expect rows.map(row => row.0) == labels
  stops = tab.texts(css(".on-walk span"))
  expect rows.filter(row => row.1 == "?").map(row => row.0) == stops
  if not stops.is_empty() { return }

  (uses, total) = (rows[1..].map(row => row.1), tab.texts(css(".sum small + span"))[0])
  expect uses.sum(used => tenths_in(used)) == tenths_in(total)
  expect uses.any(used => used.starts_with("≈")) == total.starts_with("≈")
}

test "at every allowed size, the page lists each meter once, and the ledger's lines make its sum" {
  set_time_limit(120s)
  size = each(1..=max_homes)
  var draws = random.new(size)
  var homes = List.filled_by(size, i => "H{i + 1}")
  draws.shuffle(edit homes)
  labels: List<Text> = ["Main"] + homes
  tab = open_tab("/")
  tab.resize(1280, 800)
  listed = homes.map(home => "{home}, 0100.0, 10.0")
  add_building(tab, meters: "Main, 01000.0, {10 * size}\n" + listed.join("\n"))
  go_into(tab)

  // The first month balances, and leaves some homes to catch up.
  type_month(tab, "0{1000 + 10 * size}.0")
  for _ in homes {
    type_month(tab, if draws.below(2) == 0 { "locked" } else { "0110.0" })
  }

  expect_a_whole_ledger(tab, labels)
  close_month(tab)

  // In the second, the uses differ, some are credits, and the main's is too high.
  type_month(tab, "02500.0")
  for _ in homes {
    expect_a_whole_ledger(tab, labels)
    reading = "0{105 + draws.below(25)}.{draws.below(10)}"
    type_month(tab, if draws.below(4) == 0 { "locked" } else { reading })
  }

  for width in [390, 1280] {
    tab.resize(width, 800)
    expect_a_whole_ledger(tab, labels)
    expect tab.texts(css(".lamp span")) == labels and tab.count(css(".share")) == size
  }

  tab.click(css(".next .go"))
  expect tab.count(css(".on-walk")) > 0
  expect_a_whole_ledger(tab, labels)
}
