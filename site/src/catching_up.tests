// Mill Yard's months after a home was locked. In `open_month_two` that was 1B, charged ≈ 8.2.
import test_tabs { BrowserTab, css }
import ./reader {
  close_month, figures, give_new_meter, insist_on_new_meter, ledger_lines, open_mill_yard,
  open_month_two, read_month, shown, tap_digits, type_month,
}

with test_tabs

const caught_up = "≈ −0.3 | 30.0 | ≈ 30.3 | ≈ 3.0 | Balanced"

test "a home is caught up through a rollover, and the month after that has no mark" {
  tab = open_month_two()
  read_month(tab, "01061.0 0121.0")
  expect shown(tab, ".records, .usual") == "Last 995.0, ≈ 8.2 already charged | usually 8.2"
  tap_digits(tab, "0120")
  expect shown(tab, ".preview") == "Used ≈ 8.8 m³, rolled over"
  tab.click("Enter")
  read_month(tab, "0323.0")
  expect figures(tab) == caught_up
  expect ledger_lines(tab)[2] == "1B | 995.0 | 012.0 | ≈ 8.8"
  expect tab.texts(css(".remarks li"))[0]
    == "1B was already charged ≈ 8.2 m³ since its last reading, "
      + "and counted 17.0 m³, so its use is ≈ 8.8 m³."

  close_month(tab)
  read_month(tab, "01091.0 0131.0")
  expect shown(tab, ".records, .usual") == "Last 012.0 | usually 8.2"
  read_month(tab, "020.0 0334.5")
  expect figures(tab) == "0.5 | 30.0 | 29.5 | 1.0 | Balanced" and not tab.screen().contains("≈")
}

test "a slip in a catch-up is suggested, and keeps the month open until it's put right" {
  tab = open_month_two()
  read_month(tab, "01061.0 0121.0 021.0 0323.0")
  expect figures(tab) == "≈ −9.3 | 30.0 | ≈ 39.3 | ≈ 3.0 | Recheck needed"
  expect ledger_lines(tab)[2] == "1B | 995.0 | 021.0 | ≈ 17.8"
  expect not tab.is_visible("Close the month")

  // This guess comes before the true 012.0, since its use is nearer to the usual.
  expect shown(tab, "ol li:first-child > *")
    == "A dial hand read one off? | 1B 021.0 may be 011.0 | That would leave ≈ 0.7 m³"
  for _ in 0..2 {
    tab.click(css(".next .go"))
    read_month(tab, "012.0")
  }

  expect figures(tab) == caught_up
}

test "two estimates that were too high end in a credit, which a second look confirms" {
  tab = open_month_two()
  read_month(tab, "01061.0 0121.0 locked 0323.0")
  expect figures(tab) == "≈ 0.3 | 30.0 | ≈ 29.7 | ≈ 3.0 | Balanced"
  close_month(tab)
  read_month(tab, "01083.0 0131.0")
  expect shown(tab, ".records") == "Last 995.0, ≈ 16.4 already charged"
  read_month(tab, "009.0 0334.5")
  expect figures(tab) == "≈ 2.9 | 22.0 | ≈ 19.1 | ≈ 5.0 | Recheck needed"
  expect shown(tab, "ol li > *") == "Far from its usual use | 1B used ≈ −2.4 m³"
  tab.click("Recheck 1B")
  read_month(tab, "009.0")
  expect figures(tab) == "≈ 2.9 | 22.0 | ≈ 19.1 | ≈ 5.0 | Balanced"
}

test "a credit isn't shown as a rollover" {
  tab = open_month_two()
  read_month(tab, "01061.0 0121.0")
  tap_digits(tab, "9982")
  expect shown(tab, ".preview") == "Used ≈ −5.0 m³, a credit, unusual"
}

test "a home that's catching up can have a new meter, and its estimate comes off both" {
  tab = open_month_two()
  read_month(tab, "01061.0 0121.0")
  give_new_meter(tab, "009.0", "0000.5")
  expect shown(tab, ".records") == "New at 0000.5, old one used 14.0 m³, ≈ 8.2 already charged"
  read_month(tab, "0003.5 0323.0")
  expect figures(tab) == caught_up
  expect tab.texts(css(".remarks li")) == [
    "1B was already charged ≈ 8.2 m³ since its last reading, "
      + "and counted 17.0 m³, so its use is ≈ 8.8 m³.",
    "1B has a new meter, and its use includes 14.0 m³ from the old one.",
  ]
}

test "a home with a new meter can be locked, and the old one's water is charged once, later" {
  tab = open_mill_yard()
  read_month(tab, "01031.0 0111.0")
  give_new_meter(tab, "001.0", "0000.5")
  read_month(tab, "locked 0311.5")
  expect figures(tab) == "≈ 0.3 | 31.0 | ≈ 30.7 | ≈ 3.0 | Balanced"
  expect ledger_lines(tab)[2] == "1B | new 0000.5 | locked | ≈ 8.2"
  expect tab.texts(css(".remarks li"))[1]
    == "1B has a new meter, and 6.0 m³ from the old one will count in its catch-up."

  close_month(tab)
  read_month(tab, "01061.0 0121.0")
  expect shown(tab, ".records") == "Last 0000.5, 6.0 brought forward, ≈ 8.2 already charged"
  read_month(tab, "0011.5 0323.0")
  expect figures(tab) == caught_up and not tab.screen().contains("new")
  expect tab.texts(css(".remarks li")) == [
    "1B has 6.0 m³ brought forward from an earlier meter, to count in its catch-up.",
    "1B was already charged ≈ 8.2 m³ since its last reading, "
      + "and counted 17.0 m³, so its use is ≈ 8.8 m³.",
  ]

  close_month(tab)
  read_month(tab, "01091.0 0131.0")
  expect shown(tab, ".records") == "Last 0011.5"
  read_month(tab, "0019.5 0334.5")
  expect figures(tab) == "0.5 | 30.0 | 29.5 | 1.0 | Balanced"
}

// 1A is locked in month 1. She goes back and gives its new meter, but doesn't read it.
fn open_after_unread_new_meter() -> BrowserTab {
  tab = open_mill_yard()
  read_month(tab, "01031.0 locked 003.4 0311.5")
  tab.click("1A, estimated")
  give_new_meter(tab, "0106.0", "0000.5")
  tab.click("Result")
  expect figures(tab) == "≈ 1.1 | 31.0 | ≈ 29.9 | ≈ 3.5 | Balanced"
  close_month(tab)
  tab
}

test "a new meter that's given after the estimate, and never read, has its water brought forward" {
  tab = open_after_unread_new_meter()
  read_month(tab, "01061.0")
  expect shown(tab, ".records") == "Last 0000.5, 6.0 brought forward, ≈ 10.0 already charged"
  read_month(tab, "0015.5 011.6 0323.0")
  expect ledger_lines(tab)[1] == "1A | 0000.5 | 0015.5 | ≈ 11.0"
  expect figures(tab) == "≈ −0.7 | 30.0 | ≈ 30.7 | ≈ 3.5 | Balanced"
}

test "a catch-up with two new meters, a correction and a credit has each remark once, in order" {
  tab = open_after_unread_new_meter()
  read_month(tab, "01046.5")
  insist_on_new_meter(tab, "0000.2", "0001.0")
  expect shown(tab, ".records")
    == "New at 0001.0, old one used −0.3 m³, behind, 6.0 brought forward, ≈ 10.0 already charged"
  read_month(tab, "0008.0 011.6 0323.0")
  for _ in 0..2 {
    tab.click(css("#lamp-1"))
    read_month(tab, "0000.8")
  }

  expect figures(tab) == "≈ 0.3 | 15.5 | ≈ 15.2 | ≈ 3.5 | Balanced"
  tab.click("Copy report")
  report = tab.copied() else panic("nothing was copied")
  expect report.split_text("\n\n").list().last() == """
    1A has 6.0 m³ brought forward from an earlier meter, to count in its catch-up.
    1A had an old meter whose final reading is 0.3 m³ behind its last.
    1A was already charged ≈ 10.0 m³ since its last reading, and counted 5.5 m³, so it has a credit of ≈ 4.5 m³.
    1A was corrected from 0008.0 to 0000.8.
    1A read the same twice.
    1A is 0.2 m³ behind its new meter’s first reading.
    1A has a new meter, and its use includes −0.3 m³ from the old one.
    1A used ≈ −4.5 m³, which is far from usual.
    """
}

test "after six locked months, the catch-up allows a quarter of all six estimates" {
  set_time_limit(120s)
  tab = open_mill_yard()
  for month in 1..=6 {
    at_1b = ((995 + 8 * month) % 1000).zero_pad(3)
    type_month(tab, "0{1000 + 30 * month}.0 locked {at_1b}.0 0{300 + 12 * month}.0")
    close_month(tab)
  }

  type_month(tab, "01225.0 0170.0 051.0 0384.0")
  expect ledger_lines(tab)[1] == "1A | 0100.0 | 0170.0 | ≈ 10.0"
  expect figures(tab) == "≈ 15.0 | 45.0 | ≈ 30.0 | ≈ 16.0 | Balanced"
}
