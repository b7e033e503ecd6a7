import test_tabs { css, open_tab }

with test_tabs

test "the street lists five buildings, all dark" {
  tab = open_tab("/")
  expect tab.texts(css(".name strong"))
    == ["Alder Court", "Foundry House", "Heron Wharf", "Juniper Mansions", "Tannery Lofts"]
  expect tab.texts(css(".name small"))[4] == "8 homes · dials · new meter"
  expect tab.texts(css(".standing")).all(standing => standing == "To read")
  expect tab.count(css(".window.unread")) == 5 + 6 + 7 + 7 + 9
}

test "a building opens at its main meter, and there are two ways back" {
  tab = open_tab("/")
  tab.click(css("strong", text: "Alder Court"))
  expect tab.texts(css("h1")) == ["Alder Court"]
  expect tab.texts(css(".drum text")) == ["1", "2", "8", "7", "5", "9"]
  tab.back()
  expect tab.texts(css("h1")) == ["Building Water Tally"]
  tab.forward()
  tab.click("All buildings")
  expect tab.texts(css("h1")) == ["Building Water Tally"]
}

test "an unknown building shows the street" {
  expect open_tab("/?building=nowhere").texts(css("h1")) == ["Building Water Tally"]
}
