import test_tabs { css, open_tab }

with test_tabs

test "the street lists five buildings, all dark" {
  tab = open_tab("/")
  expect tab.texts(css(".name strong"))
    == ["Alder Court", "Foundry House", "Heron Wharf", "Juniper Mansions", "Tannery Lofts"]
  expect tab.texts(css(".name small"))[4] == "8 homes · dials · new meter"
  expect tab.texts(css(".standing")).all(standing => standing == "To read")
  expect tab.count(css(".window.unread")) == 5 + 6 + 7 + 7 + 9
}
