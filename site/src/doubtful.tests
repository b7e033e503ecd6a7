// Buildings whose gap is allowed, though a reading is unusual or has been changed.
import test_tabs { BrowserTab, css, open_tab }
import ./reader { current_meter, enter, enter_rightly, gap, open_building, shown }

with test_tabs

fn headline(tab: BrowserTab) -> Text { shown(tab, ".findings h2") }

fn read_juniper_mansions(at_1a: Str = "40303", at_2a: Str = "11843") -> BrowserTab {
  tab = open_building("juniper")
  enter(tab, ["00135", at_1a])
  tab.click("Keys")
  enter(tab, ["3398", at_2a, "6741"])
  tab.click("Use the estimate")
  enter(tab, ["52481"])
  tab
}

// Takes every walk that's offered, and types what each meter shows.
fn recheck_rightly(tab: BrowserTab) {
  while headline(tab) == "Recheck needed" {
    tab.click(css(".next .go"))
    while tab.is_visible(css(".torch")) { enter_rightly(tab) }
  }
}

test "an unusual reading that closes the gap doesn't hide a leak" {
  tab = read_juniper_mansions(at_1a: "40403")
  expect gap(tab) == "≈ −0.2" and shown(tab, ".gauge dd").ends_with("≈ 3.0 m³")
  expect headline(tab) == "Recheck needed"
  expect shown(tab, "ol li > *") == "Far from its usual use | 1A used 17.7 m³"
  tab.click("All buildings")
  expect tab.texts(css(".standing"))[3] == "Recheck needed gap ≈ −0.2 m³"
  tab.back()
  tab.click("Recheck 1A")
  enter(tab, ["40303"])
  expect gap(tab) == "≈ 9.8"
  recheck_rightly(tab)
  expect headline(tab) == "Possible leak"
}

test "a slip during a recheck doesn't hide a leak" {
  tab = read_juniper_mansions()
  tab.click("Recheck Main → 1A → 2A")
  enter(tab, ["00035"])
  expect gap(tab) == "≈ −0.2" and headline(tab) == "Recheck needed"
  tab.click("Recheck Main")
  expect current_meter(tab) == "Main"
  enter(tab, ["00135"])
  recheck_rightly(tab)
  expect headline(tab) == "Possible leak"
}

test "a building that an earlier release saved as balanced is judged again" {
  tab = open_tab("/")
  entries = [
    `"Main":{"taken":{"reading":128759,"first_reading":128759,"is_confirmed":false}}`,
    `"1A":{"taken":{"reading":4657,"first_reading":4657,"is_confirmed":false}}`,
    `"1B":{"taken":{"reading":13034,"first_reading":13304,"is_confirmed":false}}`,
    `"2A":{"taken":{"reading":8397,"first_reading":8397,"is_confirmed":false}}`,
    `"2B":{"taken":{"reading":20869,"first_reading":20869,"is_confirmed":false}}`,
  ]
  now = `{"tally":{"entries":{` + entries.join(",") + `}},"at":null,"walk":[]}`
  tab.store(each(:local, :unsent), "round", `{"visits":{"alder":{"past":[],"now":` + now + "}}}")
  tab.reload()
  expect tab.texts(css(".standing"))[0] == "Recheck needed gap 0.4 m³"
  tab.visit("/?building=alder")
  expect tab.is_visible("Recheck 1B")
}

test "a correction is read again, while the walk's other stops fall away" {
  tab = open_building("alder")
  enter(tab, ["128759", "04657", "13304", "08397", "20869"])
  tab.click("Recheck 1B → Main")
  enter(tab, ["13034"])
  expect shown(tab, ".advice")
    == "The gap of 0.4 m³ is fine, but a slip could be hiding a leak. Look again."
  expect shown(tab, "ol li > *")
    == "Differs from your first entry | 1B has had only one look at its new reading"
  tab.click("Recheck 1B")
  enter(tab, ["13034"])
  expect headline(tab) == "Balanced" and tab.is_visible("Main, read")

  tab.click("Undo")
  expect current_meter(tab) == "1B" and tab.is_visible("1B, corrected")
  tab.click("Result")
  expect headline(tab) == "Recheck needed"
  expect shown(tab, ".remarks li") == "1B was corrected from 1330.4 to 1303.4."
}

test "an unusual reading that reads the same twice is accepted, and keeps its remark" {
  tab = open_building("tannery")
  enter(tab, ["872189", "06331"])
  tab.click("Keys")
  enter(tab, ["4958", "00036"])
  tab.click("Use the estimate")
  enter(tab, ["38519", "8217", "00072", "24748"])
  expect shown(tab, ".advice").starts_with("The gap of ≈ −0.6 m³ is fine")
  tab.click("Recheck 3A")
  enter(tab, ["38519"])
  tab.click("Copy report")
  report = tab.copied() else panic("nothing was copied")
  expect report.starts_with("Tannery Lofts: Balanced")
  expect report.lines().has("3A used 0.7 m³, which is far from usual.")
}

test "a slip that looks ordinary and leaves an allowed gap is accepted" {
  tab = read_juniper_mansions(at_2a: "11943")
  expect headline(tab) == "Balanced" and gap(tab) == "≈ −0.2"
}
