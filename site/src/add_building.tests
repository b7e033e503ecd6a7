import test_tabs { css, open_tab }
import ./reader { add_building, enter, gap, mill_yard, open_mill_yard, shown }

with test_tabs

test "her buildings are listed first, in the order that she added them" {
  tab = open_tab("/")
  add_building(tab, meters: mill_yard.replace(", ", "\t").replace("30.0", "30") + "\n\n")
  add_building(tab, name: "Abbey Row", meters: "Main, 100.0, 3\n1, 0100.0, 3")
  tab.reload()
  expect tab.texts(css(".name strong"))[..3] == ["Mill Yard", "Abbey Row", "Alder Court"]
  expect tab.texts(css(".name small"))[..2] == ["Month 1 · 3 homes · dials", "Month 1 · 1 home"]
}

test "a bad line is named, her text is kept, and nothing is added" {
  line = each("1A, 995.0, 8.2", "1B, 95.0, 8.2", "1B, 9950, 8.2", "1B, 995.0", "1B, 995.0, -8.2")
  meters = mill_yard.replace("1B, 995.0, 8.2", line)
  tab = open_tab("/")
  add_building(tab, meters: meters)
  expect shown(tab, "form [role=alert]").starts_with("Line 3: ")
  expect tab.attribute("Meters", "aria-invalid") == "true" and tab.value("Meters") == meters
  tab.press("escape")
  expect tab.count(css(".name")) == 5
  tab.click("Add a building")
  expect ["Name", "Allowed gap", "Meters"].map(field => tab.value(field))
    == ["Mill Yard", "1.0", meters]
}

test "a name can't be a made-up building's, or one that another tab has added" {
  (first, second) = (open_tab("/"), open_tab("/"))
  add_building(first)
  name = each("Alder Court", "Mill Yard")
  add_building(second, name: name)
  expect shown(second, "form [role=alert]") == "Name: “{name}” is already in use."
  expect first.count(css(".name")) == 6
}

test "her building is read like the others, but with no pretend register and no rush" {
  tab = open_mill_yard()
  for key in "0 1 0 3 1 0 enter".words() { tab.press(key) }
  expect shown(tab, ".placard h2") == "1A" and tab.count(css(".torch, .hurry")) == 0
  enter(tab, ["01110"])
  always(() => not tab.is_visible("Add a building"), () => tab.reload())
  expect gap(tab) == "20.0" and tab.count(css(".knob")) == 4
  tab.click("Undo")
  expect gap(tab) == "31.0"
}

test "a refusal comes into view on a low screen" {
  tab = open_tab("/")
  tab.resize(760, 360)
  tab.click("Add a building")
  tab.press_in("Name", "enter")
  box = tab.bounding_box(css("#refusal"))
  expect 0.0 <= box.y and box.y + box.height <= 360.0
}
