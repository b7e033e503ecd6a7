import test_tabs { css }
import ./reader { current_meter, enter, gap, open_building, shown, tap_digits }

with test_tabs

test "a careful visit balances, and lights the building up" {
  tab = open_building("alder")
  enter(tab, ["128759", "04657", "13034", "08397", "20869"])
  expect shown(tab, ".findings h2") == "Balanced" and gap(tab) == "0.4"
  tab.click("Leave the building")
  expect tab.texts(css(".standing"))[..2] == ["Balanced gap 0.4 m³", "To read"]
  expect tab.count(css(".window.read")) == 5
}

test "swapped digits are suggested, and nothing changes until the meter is read again" {
  tab = open_building("alder")
  enter(tab, ["128759", "04657", "13304", "08397", "20869"])
  expect shown(tab, ".advice").starts_with("The homes add up to 26.6 m³ more than came in.")
  expect shown(tab, "ol li:first-child > *")
    == "Two digits swapped? | 1B 1330.4 may be 1303.4 | That would leave 0.4 m³"
  expect shown(tab, "li:first-child .differs") == "3 | 0 | 0 | 3"

  tab.click("Recheck 1B → Main")
  expect gap(tab) == "−26.6" and current_meter(tab) == "1B" and shown(tab, ".draft") == "____._"
  expect shown(tab, ".tag") == "Read it afresh · 2 stops left"
  expect shown(tab, ".on-walk span") == "Main | 1B"
  on_walk = tab.screen()
  enter(tab, ["13034"])
  expect shown(tab, ".findings h2") == "Recheck needed" and gap(tab) == "0.4"
  expect shown(tab, ".remarks li") == "1B was corrected from 1330.4 to 1303.4."
  expect tab.is_visible("1B, corrected")
  tab.click("Undo")
  expect tab.screen() == on_walk
}

test "a recheck starts blank, even if she had begun to type at that meter" {
  tab = open_building("alder")
  enter(tab, ["128759", "04657", "13304", "08397", "20869"])
  tab.click("1B, unusual")
  tap_digits(tab, "13304")
  tab.click("Result")
  tab.click("Recheck 1B → Main")
  expect shown(tab, ".draft") == "____._" and tab.is_disabled("Enter")
}

test "a gap that survives the walk is a possible leak, but not if the walk is given up" {
  tab = open_building("juniper")
  enter(tab, ["00135", "40303"])
  tab.click("Keys")
  enter(tab, ["3398", "11843", "6741"])
  tab.click("Use the estimate")
  enter(tab, ["52481"])
  expect shown(tab, ".gauge dd") == "52.1 m³ | ≈ 42.3 m³ | ≈ 3.0 m³"
  expect tab.texts(css("ol p:last-child")).all(line => line.starts_with("That would leave ≈"))

  tab.click("Recheck Main → 1A → 2A")
  enter(tab, ["00135"])
  tab.click("Result")
  expect shown(tab, ".findings h2") == "Recheck needed"
  expect tab.count(css(".on-walk")) == 0
  tab.click("Recheck 1A → 2A")
  enter(tab, ["40303"])
  tab.reload()
  enter(tab, ["11843"])
  tab.click("Recheck 2B → 3B → 1B")
  tab.click("Keys")
  enter(tab, ["6741", "52481", "3398"])
  expect shown(tab, ".findings h2") == "Possible leak"
  expect shown(tab, ".advice").starts_with("≈ 9.8 m³ came in that no home accounts for, even after")
}

test "homes that still add up to too much aren't called a leak" {
  tab = open_building("alder")
  enter(tab, ["128611", "04657", "13034", "08397", "20869"])
  tab.click("Recheck Main")
  enter(tab, ["128611"])
  expect shown(tab, "ol li:first-child > *")
    == "Confirm before reporting the gap | 1A hasn’t read the same twice yet"
  tab.click("Recheck 1A → 1B → 2A → 2B")
  enter(tab, ["04657", "13034", "08397", "20869"])
  expect shown(tab, ".findings h2") == "Possible meter fault" and gap(tab) == "−14.4"
  tab.click("Main, confirmed")
  expect shown(tab, ".tag") == "Entered as 12861.1"
}

test "a home that was away, misread as an ordinary one, is rechecked and not called a meter fault" {
  tab = open_building("tannery")
  enter(tab, ["872189", "06331"])
  tab.click("Keys")
  enter(tab, ["4958", "00036"])
  tab.click("Use the estimate")
  enter(tab, ["38619", "8217", "00072", "24748"])
  tab.click("Recheck Main")
  enter(tab, ["872189"])
  expect shown(tab, ".findings h2") == "Recheck needed"
  expect shown(tab, ".advice").starts_with("The homes add up to ≈ 10.6 m³ more than came in.")
  expect tab.texts(css(".guess")) == [
    "3A 3861.9 may be 3851.9",
    "4A 0007.2 may be 0000.2",
    "3B 821.7 may be 812.7",
    "1A 0633.1 may be 0623.1",
  ]
  tab.click("Recheck 3A → 4A → 3B → 1A")
  enter(tab, ["38519"])
  tab.click("Recheck 3A")
  enter(tab, ["38519"])
  expect shown(tab, ".findings h2") == "Balanced" and gap(tab) == "≈ −0.6"
  expect tab.texts(css(".remarks li")).has("3A was corrected from 3861.9 to 3851.9.")
}

test "two slips are found together, and a home that was away stays flagged but isn't blamed" {
  tab = open_building("tannery")
  enter(tab, ["872189"])
  tab.click("Rush the rest »")
  expect tab.texts(css("ol li > *")) == [
    "Two digits swapped? A dial hand read one off?",
    "1A 0363.1 may be 0633.1",
    "3B 921.7 may be 821.7",
    "That would leave ≈ −0.6 m³",
    "Far from its usual use",
    "3A used 0.7 m³",
    "Confirm the main meter",
    "The whole tally rests on that one reading",
  ]
  tab.click("Recheck 1A → 3B → 3A → Main")
  enter(tab, ["06331"])
  tab.click("Keys")
  enter(tab, ["8217"])

  // The gap has closed, so Main falls away, but 3A is still doubtful.
  expect shown(tab, ".on-walk span") == "3A" and tab.is_visible("3A, unusual")
  enter(tab, ["38519"])
  tab.click("Recheck 1A → 3B")
  enter(tab, ["06331", "8217"])
  expect shown(tab, ".findings h2") == "Balanced" and tab.is_visible("Main, read")
}
