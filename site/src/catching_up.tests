// Mill Yard's later months, after 1B was locked and charged ≈ 8.2 in the first.
import test_tabs { css }
import ./reader {
  close_month, figures, give_new_meter, open_mill_yard, open_month_two, read_month, shown,
  tap_digits,
}

with test_tabs

const caught_up = "≈ −0.3 | 30.0 | ≈ 30.3 | ≈ 3.0 | Balanced"

test "a home is caught up through a rollover, and the month after that has no mark" {
  tab = open_month_two()
  read_month(tab, "01061.0 0121.0")
  expect shown(tab, ".records, .usual") == "Last 995.0, ≈ 8.2 already charged | usually 8.2"
  tap_digits(tab, "0120")
  expect shown(tab, ".preview") == "Used ≈ 8.8 m³, rolled over"
  tab.click("Enter")
  read_month(tab, "0323.0")
  expect figures(tab) == caught_up
  expect tab.texts(css("td"))[8..12] == ["1B", "995.0", "012.0", "≈ 8.8"]
  expect tab.texts(css(".remarks li"))[0]
    == "1B was already charged ≈ 8.2 m³ since its last reading, "
      + "and counted 17.0 m³, so its use is ≈ 8.8 m³."

  close_month(tab)
  read_month(tab, "01091.0 0131.0")
  expect shown(tab, ".records, .usual") == "Last 012.0 | usually 8.2"
  read_month(tab, "020.0 0334.5")
  expect figures(tab) == "0.5 | 30.0 | 29.5 | 1.0 | Balanced" and not tab.screen().contains("≈")
}

test "a slip in a catch-up is suggested, and keeps the month open until it's put right" {
  tab = open_month_two()
  read_month(tab, "01061.0 0121.0 021.0 0323.0")
  expect figures(tab) == "≈ −9.3 | 30.0 | ≈ 39.3 | ≈ 3.0 | Recheck needed"
  expect tab.texts(css("td"))[11] == "≈ 17.8" and not tab.is_visible("Close the month")

  // This guess comes before the true 012.0, since its use is nearer to the usual.
  expect shown(tab, "ol li:first-child > *")
    == "A dial hand read one off? | 1B 021.0 may be 011.0 | That would leave ≈ 0.7 m³"
  for _ in 0..2 {
    tab.click(css(".next .go"))
    read_month(tab, "012.0")
  }

  expect figures(tab) == caught_up
}

test "two estimates that were too high end in a credit, which a second look confirms" {
  tab = open_month_two()
  read_month(tab, "01061.0 0121.0 locked 0323.0")
  expect figures(tab) == "≈ 0.3 | 30.0 | ≈ 29.7 | ≈ 3.0 | Balanced"
  close_month(tab)
  read_month(tab, "01083.0 0131.0")
  expect shown(tab, ".records") == "Last 995.0, ≈ 16.4 already charged"
  read_month(tab, "009.0 0334.5")
  expect figures(tab) == "≈ 2.9 | 22.0 | ≈ 19.1 | ≈ 5.0 | Recheck needed"
  expect shown(tab, "ol li > *") == "Far from its usual use | 1B used ≈ −2.4 m³"
  tab.click("Recheck 1B")
  read_month(tab, "009.0")
  expect figures(tab) == "≈ 2.9 | 22.0 | ≈ 19.1 | ≈ 5.0 | Balanced"
}

test "a credit isn't shown as a rollover" {
  tab = open_month_two()
  read_month(tab, "01061.0 0121.0")
  tap_digits(tab, "9982")
  expect shown(tab, ".preview") == "Used ≈ −5.0 m³, a credit, unusual"
}

test "a home that's catching up can have a new meter, and its estimate comes off both" {
  tab = open_month_two()
  read_month(tab, "01061.0 0121.0")
  give_new_meter(tab, "009.0", "0000.5")
  expect shown(tab, ".records") == "New at 0000.5, old one used 14.0 m³, ≈ 8.2 already charged"
  read_month(tab, "0003.5 0323.0")
  expect figures(tab) == caught_up
  expect tab.texts(css(".remarks li")) == [
    "1B was already charged ≈ 8.2 m³ since its last reading, "
      + "and counted 17.0 m³, so its use is ≈ 8.8 m³.",
    "1B has a new meter, and its use includes 14.0 m³ from the old one.",
  ]
}

test "a home with a new meter can be locked, and the old one's water is charged once, later" {
  tab = open_mill_yard()
  read_month(tab, "01031.0 0111.0")
  give_new_meter(tab, "001.0", "0000.5")
  read_month(tab, "locked 0311.5")
  expect figures(tab) == "≈ 0.3 | 31.0 | ≈ 30.7 | ≈ 3.0 | Balanced"
  expect tab.texts(css("td"))[8..12] == ["1B", "new 0000.5", "locked", "≈ 8.2"]
  expect tab.texts(css(".remarks li"))[1]
    == "1B has a new meter, and 6.0 m³ from the old one will count in its catch-up."

  close_month(tab)
  read_month(tab, "01061.0 0121.0")
  expect shown(tab, ".records") == "Last 0000.5, 6.0 brought forward, ≈ 8.2 already charged"
  read_month(tab, "0011.5 0323.0")
  expect figures(tab) == caught_up and not tab.screen().contains("new")
  expect tab.texts(css(".remarks li")) == [
    "1B has 6.0 m³ brought forward from an earlier meter, to count in its catch-up.",
    "1B was already charged ≈ 8.2 m³ since its last reading, "
      + "and counted 17.0 m³, so its use is ≈ 8.8 m³.",
  ]

  close_month(tab)
  read_month(tab, "01091.0 0131.0")
  expect shown(tab, ".records") == "Last 0011.5"
  read_month(tab, "0019.5 0334.5")
  expect figures(tab) == "0.5 | 30.0 | 29.5 | 1.0 | Balanced"
}
