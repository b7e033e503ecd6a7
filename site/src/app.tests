import test_tabs { css, open_tab }
import ./reader { current_meter, enter, gap, open_building }

with test_tabs

test "the street lists five buildings, all dark" {
  tab = open_tab("/")
  expect tab.texts(css(".name strong"))
    == ["Alder Court", "Foundry House", "Heron Wharf", "Juniper Mansions", "Tannery Lofts"]
  expect tab.texts(css(".name small"))[4] == "8 homes · dials · new meter"
  expect tab.texts(css(".standing")).all(standing => standing == "To read")
  expect tab.count(css(".window.unread")) == 5 + 6 + 7 + 7 + 9
}

test "a building opens at its main meter, and there are two ways back" {
  tab = open_tab("/")
  tab.click(css("strong", text: "Alder Court"))
  expect tab.texts(css("h1")) == ["Alder Court"]
  expect tab.texts(css(".drum text")) == ["1", "2", "8", "7", "5", "9"]
  tab.back()
  expect tab.texts(css("h1")) == ["Building Water Tally"]
  tab.forward()
  tab.click("All buildings")
  expect tab.texts(css("h1")) == ["Building Water Tally"]
}

test "an unknown building shows the street" {
  expect open_tab("/?building=nowhere").texts(css("h1")) == ["Building Water Tally"]
}

test "rushing keeps her own readings, makes a slip to find, and is undone in one step" {
  tab = open_building("heron")
  enter(tab, ["402647", "33243"])
  tab.click("Rush the rest »")
  expect tab.texts(css("ol li:first-child > *")) == [
    "Neighbors’ meters confused?",
    "2A 2954.7 may be 2772.3",
    "2B 2772.3 may be 2954.7",
    "That would leave ≈ 0.8 m³",
  ]
  tab.click("Undo")
  expect gap(tab) == "43.6" and current_meter(tab) == "1B"
}

test "starting over can be undone" {
  tab = open_building("alder")
  enter(tab, ["128759", "04657"])
  tab.click("More")
  tab.click("Start this building over")
  expect gap(tab) == "__._" and current_meter(tab) == "Main"
  tab.click("Undo")
  expect gap(tab) == "26.9" and current_meter(tab) == "1B"
}

test "clearing the round asks first" {
  tab = open_building("alder")
  enter(tab, ["128759", "04657"])
  tab.click("All buildings")
  tab.click("Clear the round")
  tab.press("escape")
  expect tab.texts(css(".standing"))[0] == "2 of 5"
  tab.click("Clear the round")
  tab.click("Clear")
  expect tab.texts(css(".standing"))[0] == "To read"
}

test "random presses break nothing" {
  set_time_limit(120s)
  tab = open_building("tannery")
  enter(tab, ["872189"])
  if each(true, false) { tab.click("Rush the rest »") }
  tab.run_random_steps(80)
  expect tab.count(css("h1")) == 1
}
