// What's kept through failed saves, damaged saves and earlier releases. Tabs that both change a
// building are in saving_two_tabs.tests.
import test_tabs { BrowserTab, TabStorageArea, css, open_tab, wait }
import ./reader {
  cant_save, close_month, current_meter, damaged_round, enter, gap, go_into, open_building,
  open_mill_yard, read_month, shown,
}

with test_tabs

// Failed saves

test "the tally goes on when the browser can't save it" {
  tab = open_building("alder")
  tab.set_storage_full(true)
  enter(tab, ["128759", "04657"])
  expect gap(tab) == "26.9"
  expect not tab.bounding_box(css(".unsaved")).overlaps(tab.bounding_box(css(".keypad")))
}

test "every screen warns of a failed save, until one succeeds" {
  tab = open_building("juniper")
  tab.set_storage_full(true)
  enter(tab, ["00135"])
  always(
    () => tab.is_visible(cant_save),
    () => {
      for control in ["1B, unread", "3A, unread", "Result", "All buildings"] { tab.click(control) }
      tab.click(css("strong", text: "Alder Court"))
    },
  )

  tab.set_storage_full(false)
  enter(tab, ["128759"])
  expect not tab.is_visible(cant_save)
  tab.reload()
  tab.click("All buildings")
  expect tab.texts(css(".standing")) == ["1 of 5", "To read", "To read", "1 of 7", "To read"]
}

test "a failed save in her building is warned of, and made good by the next" {
  tab = open_mill_yard()
  tab.set_storage_full(true)
  enter(tab, ["010310"])
  expect gap(tab) == "31.0" and tab.is_visible(css(".unsaved"))
  tab.set_storage_full(false)
  enter(tab, ["01110"])
  expect not tab.is_visible(css(".unsaved"))
  tab.reload()
  expect gap(tab) == "20.0"
}

test "the warning stays until both her own building and the made-up one have been saved" {
  tab = open_mill_yard()
  tab.set_storage_full(true)
  read_month(tab, "01031.0")
  tab.click("All buildings")
  go_into(tab, name: "Alder Court")
  read_month(tab, "12875.9")
  tab.set_storage_full(false)
  read_month(tab, "0465.7")
  expect tab.is_visible(cant_save)
  tab.click("All buildings")
  go_into(tab)
  read_month(tab, "0111.0")
  expect not tab.is_visible(cant_save)

  tab.reload()
  expect gap(tab) == "20.0"
  tab.visit("/?building=alder")
  expect gap(tab) == "26.9"
}

test "a month that's closed while storage is full is saved with the next reading" {
  tab = open_mill_yard()
  read_month(tab, "01031.0 0111.0 003.4 0311.5")
  tab.click("Copy report")
  report = tab.copied()
  tab.set_storage_full(true)
  close_month(tab)
  expect tab.is_visible(cant_save)
  tab.set_storage_full(false)
  read_month(tab, "01061.0")
  expect not tab.is_visible(cant_save)

  tab.reload()
  expect shown(tab, ".placard p") == "Month 2" and gap(tab) == "30.0"
  tab.set_clipboard("")
  for control in ["All buildings", "Reports of Mill Yard", "Copy month 1"] { tab.click(control) }
  expect tab.copied() == report
}

// Damaged saves

test "a save that breaks the rules is set aside" {
  tab = open_building("alder")
  tab.store(each(:local, :unsent), "round", damaged_round)
  tab.reload()
  expect current_meter(tab) == "Main"
  enter(tab, ["128759"])
  expect gap(tab) == "35.3"
}

const notice = "The saved round couldn’t be read, so a fresh one has begun."

fn open_with(area: TabStorageArea, text: Str, address: Str = "/") -> BrowserTab {
  tab = open_tab("/")
  tab.store(area, "round", text, is_heard: false)
  tab.visit(address)
  tab
}

test "a round that can't be read is announced on whichever screen opens, until it's dismissed" {
  tab = open_with(:unsent, damaged_round, address: each("/", "/?building=alder"))
  expect tab.is_visible(notice)
  tab.click("Dismiss")
  expect not tab.is_visible(notice)
  tab.reload()
  expect not tab.is_visible(notice)
  expect tab.stored(:unsent, "round.unread") == damaged_round
}

const sound_round = `{"visits":{"heron":{"past":[],"now":{"tally":{"entries":{"Main":{"taken":`
  + `{"reading":402647,"first_reading":402647,"is_confirmed":false}}}},"at":"1A","walk":[]}}}}`

// An earlier release's unreadable save is never written over, so it stays where it was.
fn kept_text(tab: BrowserTab, area: TabStorageArea) -> Text? {
  tab.stored(area, if area == :unsent { "round.unread" } else { "round" })
}

test "any unreadable save has its notice through entries and reloads, until it's dismissed" {
  set_time_limit(120s)
  area = each(TabStorageArea.unsent, TabStorageArea.local)
  text = each(damaged_round[..], sound_round[..60], "", "[]", `{"visits":7}`)
  tab = open_with(area, text, address: "/?building=alder")
  always(() => tab.is_visible(notice), () => enter(tab, ["128759"]))
  wait(1m)
  tab.visit("/")
  expect tab.is_visible(notice)
  tab.click("Dismiss")
  tab.reload()
  expect not tab.is_visible(notice) and tab.texts(css(".standing"))[0] == "1 of 5"
  expect kept_text(tab, area) == text
}

test "the round that follows a lost one is fresh, though an earlier release left one too" {
  tab = open_with(:local, sound_round)
  tab.store(:unsent, "round", damaged_round)
  tab.visit("/?building=alder")
  enter(tab, ["128759"])
  tab.click("All buildings")
  expect tab.texts(css(".standing"))[..3] == ["1 of 5", "To read", "To read"]
  expect tab.is_visible(notice)
}

test "every tab has the notice, one dismissal does for all, and a second loss is told too" {
  (first, second) = (open_with(:unsent, damaged_round), open_tab("/?building=heron"))
  expect first.is_visible(notice) and second.is_visible(notice)
  second.click("Dismiss")
  expect not first.is_visible(notice)
  first.store(:unsent, "round", damaged_round)
  first.reload()
  expect first.is_visible(notice)
}

test "a page that's open when its save is damaged loses nothing, and so has no notice" {
  tab = open_with(:unsent, sound_round, address: "/?building=heron")
  tab.store(:unsent, "round", damaged_round)
  always(() => not tab.is_visible(notice), () => enter(tab, ["33242"]))
  tab.reload()
  expect gap(tab) == "43.7" and not tab.is_visible(notice)
}

test "she can read on, and dismiss the notice, while the browser can't save" {
  area = each(TabStorageArea.unsent, TabStorageArea.local)
  tab = open_with(area, damaged_round, address: "/?building=alder")
  tab.set_storage_full(true)
  enter(tab, ["128759", "04657"])
  expect gap(tab) == "26.9" and tab.is_visible(notice)
  tab.click("Dismiss")
  expect gap(tab) == "26.9" and not tab.is_visible(notice)

  tab.set_storage_full(false)
  enter(tab, ["13034"])
  tab.reload()
  expect gap(tab) == "15.3" and not tab.is_visible(notice) and kept_text(tab, area) == damaged_round
}

test "a first visit, a sound save and a cleared round have no notice" {
  expect not open_tab("/").is_visible(notice)
  area = each(TabStorageArea.unsent, TabStorageArea.local)
  expect not open_with(area, sound_round).is_visible(notice)

  tab = open_with(area, damaged_round, address: "/?building=alder")
  enter(tab, ["128759"])
  for control in ["All buildings", "Clear the round", "Clear"] { tab.click(control) }
  expect not tab.is_visible(notice)
  tab.reload()
  expect not tab.is_visible(notice) and kept_text(tab, area) == damaged_round
}

test "a sound save has no notice, whatever an earlier release left" {
  tab = open_with(:unsent, sound_round)
  tab.store(:local, "round", damaged_round)
  tab.reload()
  expect not tab.is_visible(notice) and tab.texts(css(".standing"))[2] == "1 of 7"
}

test "her building and its entries outlast a damaged round" {
  tab = open_mill_yard()
  enter(tab, ["010310"])
  tab.store(:unsent, "round", damaged_round)
  tab.reload()
  expect gap(tab) == "31.0"
}

test "a building that can't be read is announced and left alone, and the others open" {
  tab = open_mill_yard()
  tab.store_file("buildings/torn", "[".bytes)
  tab.visit("/")
  expect shown(tab, ".missing").starts_with("Not all of your buildings could be read.")
  go_into(tab)
  enter(tab, ["010310"])
  expect tab.stored_file("buildings/torn").map(file => file.text()) == "["
}

// Earlier releases

test "a round that an earlier release saved carries on, until it's cleared" {
  tab = open_tab("/")
  taken = `{"taken":{"reading":128759,"first_reading":128759,"is_confirmed":false}}`
  now = `{"tally":{"entries":{"Main":` + taken + `}},"at":"1A","walk":[]}`
  tab.store(:local, "round", `{"visits":{"alder":{"past":[],"now":` + now + "}}}")
  tab.visit("/?building=heron")
  enter(tab, ["402647"])
  tab.visit("/?building=alder")
  enter(tab, ["04657"])
  tab.visit("/")
  expect tab.texts(css(".standing"))[..3] == ["2 of 5", "To read", "1 of 7"]
  tab.click("Clear the round")
  tab.click("Clear")
  tab.reload()
  expect tab.texts(css(".standing")).all(standing => standing == "To read")
  expect not (tab.stored(:local, "round") else "").contains("128759")
}

// Mill Yard in its second month, as it was saved before a meter of hers could be replaced.
const earlier_book = `{"position":1,"building":{"id":"mill","name":"Mill Yard","main":`
  + `{"label":"Main","register":"bulk","start":10310,"history":[300,300,300,300,310],`
  + `"estimates":[]},"homes":[`
  + `{"label":"1A","register":"drums","start":1110,"history":[100,100,100,100,110],"estimates":[]},`
  + `{"label":"1B","register":"dials","start":9950,"history":[82,82,82,82,82],"estimates":[82]},`
  + `{"label":"2A","register":"drums","start":3115,"history":[120,120,120,120,115],"estimates":[]}`
  + `],"tolerance":10},"visit":{"now":{"tally":{"entries":{"Main":{"taken":`
  + `{"reading":10610,"first_reading":10610,"is_confirmed":false}}}},"at":"1A","walk":[]},`
  + `"past":[{"tally":{"entries":{}},"at":"Main","walk":[]}]},"reports":["Mill Yard: Balanced"]}`

test "a building that an earlier release saved opens with its month, undo steps and reports" {
  tab = open_tab("/")
  tab.store_file("buildings/mill", earlier_book.bytes)
  tab.visit("/?building=mill")
  expect shown(tab, ".placard hgroup > *") == "1A | Month 2" and gap(tab) == "30.0"
  tab.click("Undo")
  read_month(tab, "01061.0 0121.0 012.0 0323.0")
  expect gap(tab) == "≈ −0.3"
  tab.click("All buildings")
  tab.click("Reports of Mill Yard")
  expect shown(tab, "pre") == "Mill Yard: Balanced"
}
