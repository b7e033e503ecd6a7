import test_tabs { BrowserTab, TabStorageArea, css, open_tab, wait }
import ./reader { damaged_round, gap }

with test_tabs

const notice = "The saved round couldn’t be read, so a fresh one has begun."

fn open_with(area: TabStorageArea, text: Str, address: Str = "/") -> BrowserTab {
  tab = open_tab("/")
  tab.store(area, "round", text, is_heard: false)
  tab.visit(address)
  tab
}

test "a round that can't be read is announced on whichever screen opens, until it's dismissed" {
  tab = open_with(:unsent, damaged_round, address: each("/", "/?building=alder"))
  expect tab.is_visible(notice)
  tab.click("Dismiss")
  expect not tab.is_visible(notice)
  tab.reload()
  expect not tab.is_visible(notice)
  expect tab.stored(:unsent, "round.unread") == damaged_round
}

const sound_round = `{"visits":{"heron":{"past":[],"now":{"tally":{"entries":{"Main":{"taken":`
  + `{"reading":402647,"first_reading":402647,"is_confirmed":false}}}},"at":"1A","walk":[]}}}}`

// An earlier release's unreadable save is never written over, so it stays where it was.
fn kept_text(tab: BrowserTab, area: TabStorageArea) -> Text? {
  tab.stored(area, if area == :unsent { "round.unread" } else { "round" })
}

test "any unreadable save has its notice through entries and reloads, until it's dismissed" {
  set_time_limit(120s)
  area = each(TabStorageArea.unsent, TabStorageArea.local)
  text = each(damaged_round[..], sound_round[..60], "", "[]", `{"visits":7}`)
  tab = open_with(area, text, address: "/?building=alder")
  always(() => tab.is_visible(notice), () => reader.enter(tab, ["128759"]))
  wait(1m)
  tab.visit("/")
  expect tab.is_visible(notice)
  tab.click("Dismiss")
  tab.reload()
  expect not tab.is_visible(notice) and tab.texts(css(".standing"))[0] == "1 of 5"
  expect kept_text(tab, area) == text
}

test "the round that follows a lost one is fresh, though an earlier release left one too" {
  tab = open_with(:local, sound_round)
  tab.store(:unsent, "round", damaged_round)
  tab.visit("/?building=alder")
  reader.enter(tab, ["128759"])
  tab.click("All buildings")
  expect tab.texts(css(".standing"))[..3] == ["1 of 5", "To read", "To read"]
  expect tab.is_visible(notice)
}

test "every tab has the notice, one dismissal does for all, and a second loss is told too" {
  (first, second) = (open_with(:unsent, damaged_round), open_tab("/?building=heron"))
  expect first.is_visible(notice) and second.is_visible(notice)
  second.click("Dismiss")
  expect not first.is_visible(notice)
  first.store(:unsent, "round", damaged_round)
  first.reload()
  expect first.is_visible(notice)
}

test "a page that's open when its save is damaged loses nothing, and so has no notice" {
  tab = open_with(:unsent, sound_round, address: "/?building=heron")
  tab.store(:unsent, "round", damaged_round)
  always(() => not tab.is_visible(notice), () => reader.enter(tab, ["33242"]))
  tab.reload()
  expect gap(tab) == "43.7" and not tab.is_visible(notice)
}

test "she can read on, and dismiss the notice, while the browser can't save" {
  area = each(TabStorageArea.unsent, TabStorageArea.local)
  tab = open_with(area, damaged_round, address: "/?building=alder")
  tab.set_storage_full(true)
  reader.enter(tab, ["128759", "04657"])
  expect gap(tab) == "26.9" and tab.is_visible(notice)
  tab.click("Dismiss")
  expect gap(tab) == "26.9" and not tab.is_visible(notice)

  tab.set_storage_full(false)
  reader.enter(tab, ["13034"])
  tab.reload()
  expect gap(tab) == "15.3" and not tab.is_visible(notice) and kept_text(tab, area) == damaged_round
}

test "a first visit, a sound save and a cleared round have no notice" {
  expect not open_tab("/").is_visible(notice)
  area = each(TabStorageArea.unsent, TabStorageArea.local)
  expect not open_with(area, sound_round).is_visible(notice)

  tab = open_with(area, damaged_round, address: "/?building=alder")
  reader.enter(tab, ["128759"])
  for control in ["All buildings", "Clear the round", "Clear"] { tab.click(control) }
  expect not tab.is_visible(notice)
  tab.reload()
  expect not tab.is_visible(notice) and kept_text(tab, area) == damaged_round
}

test "a sound save has no notice, whatever an earlier release left" {
  tab = open_with(:unsent, sound_round)
  tab.store(:local, "round", damaged_round)
  tab.reload()
  expect not tab.is_visible(notice) and tab.texts(css(".standing"))[2] == "1 of 7"
}
