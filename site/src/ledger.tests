import test_tabs { BrowserTab, css }
import ./reader { enter, enter_rightly, open_building, shown }
import ./street

with test_tabs

fn lines(tab: BrowserTab) -> List<Text> {
  tab.texts(css("td")).chunks(4).map(cells => cells.join(" | "))
}

fn read_heron_wharf() -> BrowserTab {
  tab = open_building("heron")
  enter(tab, ["402647", "33242"])
  tab.click("Use the estimate")
  enter(tab, ["27723", "29547", "00048", "15143"])
  tab
}

test "the ledger has a line for each meter, on a phone and on a desk" {
  tab = read_heron_wharf()
  tab.resize(each(390, 1280), 800)
  expect lines(tab) == [
    "Main | 40211.8 | 40264.7 | 52.9",
    "1A | 3315.0 | 3324.2 | 9.2",
    "1B | 1880.4 | locked | ≈ 7.4",
    "2A | 2761.5 | 2772.3 | 10.8",
    "2B | 2948.0 | 2954.7 | 6.7",
    "3A | new 0000.3 | 0004.8 | 9.8",
    "3B | 1506.2 | 1514.3 | 8.1",
  ]
  expect shown(tab, ".sum") == "Homes ≈ 52.0 m³ + Gap ≈ 0.9 m³ = Main 52.9 m³"
}

test "the estimate is still marked in the copied report, and on the street" {
  tab = read_heron_wharf()
  tab.click("Copy report")
  expect tab.copied() == """
    Heron Wharf: Balanced
    The gap of ≈ 0.9 m³ is within what’s allowed.

    Main: 40211.8 → 40264.7, 52.9 m³
    1A: 3315.0 → 3324.2, 9.2 m³
    1B: 1880.4 → locked, ≈ 7.4 m³
    2A: 2761.5 → 2772.3, 10.8 m³
    2B: 2948.0 → 2954.7, 6.7 m³
    3A: new 0000.3 → 0004.8, 9.8 m³
    3B: 1506.2 → 1514.3, 8.1 m³

    Homes ≈ 52.0 + gap ≈ 0.9 = main 52.9 m³

    1B was locked, so ≈ 7.4 m³ is an estimate, and the gap rests on it.
    3A has a new meter, and its use includes 5.3 m³ from the old one.
    """
  expect tab.is_visible("The report is copied.")
  tab.click("Leave the building")
  expect tab.texts(css(".standing"))[2] == "Balanced gap ≈ 0.9 m³"
  expect tab.count(css(".window.estimated")) == 1 and tab.count(css(".window.read")) == 6
}

test "a wide window's ledger hides the stops of a walk, until she gives it up" {
  tab = open_building("alder")
  tab.resize(1280, 800)
  enter(tab, ["128759", "04657", "13304", "08397", "20869"])
  tab.click("Recheck 1B → Main")
  expect lines(tab)[..3]
    == ["Main | 12840.6 | reread | ?", "1A | 0457.3 | 0465.7 | 8.4", "1B | 1291.8 | reread | ?"]
  expect shown(tab, ".sum") == "Homes 61.9 m³ + Gap −26.6 m³ = Main 35.3 m³"
  tab.click("Result")
  expect lines(tab)[..3] == [
    "Main | 12840.6 | 12875.9 | 35.3",
    "1A | 0457.3 | 0465.7 | 8.4",
    "1B | 1291.8 | 1330.4 | 38.6",
  ]
}

test "on any walk, the page shows a reading exactly when its meter isn't a stop that's ahead" {
  building = street.buildings[each(0..street.buildings.size)]
  tab = open_building(building.id)
  tab.resize(1280, 800)
  enter_rightly(tab)
  tab.click("Rush the rest »")
  while shown(tab, ".findings h2") == "Recheck needed" {
    before = tab.texts(css("td"))
    tab.click(css(".next .go"))
    tab.reload()
    while tab.is_visible(css(".torch")) {
      (ahead, page) = (tab.texts(css(".on-walk span")), shown(tab, ".app"))
      now = tab.texts(css("td"))
      for i, cells in now.chunks(4) {
        expect (cells[2..] == ["reread", "?"]) == ahead.has(cells[0])

        // If she confused two neighbors, a stop's entry may rightly be on the other's line.
        entry = before[4 * i + 2]
        if ahead.has(cells[0]) and not now.has(entry) { expect not page.contains(entry) }
      }

      enter_rightly(tab)
    }
  }
}
