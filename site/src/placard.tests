import test_tabs
import ./reader {
  current_meter, figures, ledger_lines, month_one, open_building, open_mill_yard, read_month, shown,
  tap_digits,
}

with test_tabs

test "a reading replaces a locked home's estimate as a first look, and each is one undo step" {
  tab = open_mill_yard()
  read_month(tab, month_one)
  estimated = "≈ 0.3 | 31.0 | ≈ 30.7 | ≈ 3.0 | Balanced"
  expect figures(tab) == estimated
  tab.click("1B, estimated")
  expect shown(tab, ".tag") == "Estimated at ≈ 8.2 m³, until you read it"
  read_month(tab, "003.4")
  expect figures(tab) == "0.1 | 31.0 | 30.9 | 1.0 | Balanced"
  expect ledger_lines(tab)[2] == "1B | 995.0 | 003.4 | 8.4"
  expect not tab.screen().contains("≈") and not tab.screen().contains("corrected")

  tab.reload()
  tab.click("Undo")
  tab.click("Result")
  expect figures(tab) == estimated
  for _ in 0..2 { tab.click("Undo") }
  expect figures(tab) == "20.0 | 31.0 | 11.0 | 1.0" and current_meter(tab) == "1B"
}

test "Locked is offered only at a home of her own that has no entry" {
  tab = open_mill_yard()
  expect not tab.is_visible("Locked")
  read_month(tab, "01031.0 0111.0 locked")
  for lamp in ["Main, read", "1A, read", "1B, estimated", "2A, unread"] {
    tab.click(lamp)
    expect tab.is_visible("Locked") == (lamp == "2A, unread")
  }

  made_up = open_building("alder")
  read_month(made_up, "12875.9")
  expect not made_up.is_visible("Locked")
}

test "a double tap estimates just one home, and leaves no digits behind" {
  tab = open_mill_yard()
  read_month(tab, "01031.0")
  tap_digits(tab, "01")
  tab.double_click("Locked")
  expect current_meter(tab) == "1B"
  tab.click("1A, estimated")
  expect shown(tab, ".draft") == "____._"
}
