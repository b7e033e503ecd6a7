import test_tabs { BrowserTab, TabStorageArea, css, open_tab }
import ./reader { damaged_round }

with test_tabs

const notice = "The saved round couldn’t be read, so a fresh one has begun."

fn open_with(area: TabStorageArea, text: Str, address: Str = "/") -> BrowserTab {
  tab = open_tab("/")
  tab.store(area, "round", text, is_heard: false)
  tab.visit(address)
  tab
}

test "a round that can't be read is announced on whichever screen opens, until it's dismissed" {
  tab = open_with(:unsent, damaged_round, address: each("/", "/?building=alder"))
  expect tab.is_visible(notice)
  tab.click("Dismiss")
  expect not tab.is_visible(notice)
  tab.reload()
  expect not tab.is_visible(notice)
  expect tab.stored(:unsent, "round.unread") == damaged_round
}
