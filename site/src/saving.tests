// What one tab keeps through reloads, failed saves, damaged saves and earlier releases.
import test_tabs
import ./reader { close_month, gap, go_into, open_mill_yard, read_month, shown }

with test_tabs

const warning = "This browser can’t save. Keep the page open."

test "the warning stays until both her own building and the made-up one have been saved" {
  tab = open_mill_yard()
  tab.set_storage_full(true)
  read_month(tab, "01031.0")
  tab.click("All buildings")
  go_into(tab, name: "Alder Court")
  read_month(tab, "12875.9")
  tab.set_storage_full(false)
  read_month(tab, "0465.7")
  expect tab.is_visible(warning)
  tab.click("All buildings")
  go_into(tab)
  read_month(tab, "0111.0")
  expect not tab.is_visible(warning)

  tab.reload()
  expect gap(tab) == "20.0"
  tab.visit("/?building=alder")
  expect gap(tab) == "26.9"
}

test "a month that's closed while storage is full is saved with the next reading" {
  tab = open_mill_yard()
  read_month(tab, "01031.0 0111.0 003.4 0311.5")
  tab.click("Copy report")
  report = tab.copied()
  tab.set_storage_full(true)
  close_month(tab)
  expect tab.is_visible(warning)
  tab.set_storage_full(false)
  read_month(tab, "01061.0")
  expect not tab.is_visible(warning)

  tab.reload()
  expect shown(tab, ".placard p") == "Month 2" and gap(tab) == "30.0"
  tab.set_clipboard("")
  for control in ["All buildings", "Reports of Mill Yard", "Copy month 1"] { tab.click(control) }
  expect tab.copied() == report
}
