import test_tabs { BrowserTab, css, open_tab }
import ./reader {
  close_month, current_meter, encloses, figures, final_field, first_field, gap, give_new_meter,
  go_into, insist_on_new_meter, ledger_lines, open_building, open_mill_yard, read_month, shown,
  tap_digits, window_box,
}

with test_tabs

const balanced = "0.1 | 31.0 | 30.9 | 1.0 | Balanced"

fn open_at_1a() -> BrowserTab {
  tab = open_mill_yard()
  read_month(tab, "01031.0")
  tab
}

fn open_with_new_1a() -> BrowserTab {
  tab = open_at_1a()
  give_new_meter(tab, "0106.0", "0000.5")
  tab
}

fn start_over(tab: BrowserTab) {
  tab.click("More")
  tab.click("Start this building over")
}

const first_report = """
  Mill Yard: Balanced
  The gap of 0.1 m³ is within what’s allowed.

  Main: 01000.0 → 01031.0, 31.0 m³
  1A: new 0000.5 → 0005.5, 11.0 m³
  1B: 995.0 → 003.4, 8.4 m³
  2A: 0300.0 → 0311.5, 11.5 m³

  Homes 30.9 + gap 0.1 = main 31.0 m³

  1A has a new meter, and its use includes 6.0 m³ from the old one.
  1B is below its last reading, which counts as a rollover.
  """

test "a home's use is what its old meter counted and what its new one has" {
  tab = open_with_new_1a()
  expect shown(tab, ".records, .usual") == "New at 0000.5, old one used 6.0 m³ | usually 10.0"
  read_month(tab, "0005.5 003.4 0311.5")
  expect figures(tab) == balanced and ledger_lines(tab)[1] == "1A | new 0000.5 | 0005.5 | 11.0"
  tab.click("Copy report")
  expect tab.copied() == first_report
  tab.click("All buildings")
  expect tab.texts(css(".name small"))[0] == "Month 1 · 3 homes · dials · new meter"
}

test "a new meter is an ordinary one next month, and the closed month's report stays as it was" {
  tab = open_with_new_1a()
  read_month(tab, "0005.5 003.4 0311.5")
  close_month(tab)
  read_month(tab, "01061.0")
  expect shown(tab, ".records, .usual") == "Last 0005.5 | usually 10.2"
  read_month(tab, "0015.5 011.6 0323.0")
  expect figures(tab) == "0.3 | 30.0 | 29.7 | 1.0 | Balanced"
  expect ledger_lines(tab)[1] == "1A | 0005.5 | 0015.5 | 10.0" and not tab.screen().contains("new")
  tab.click("All buildings")
  expect tab.texts(css(".name small"))[0] == "Month 2 · 3 homes · dials"

  // Nor does a second new meter there change that report.
  go_into(tab)
  close_month(tab)
  read_month(tab, "01091.0")
  give_new_meter(tab, "0020.0", "000.0")
  expect shown(tab, ".records") == "New at 000.0, old one used 4.5 m³"
  tab.visit("/")
  tab.click("Reports of Mill Yard")
  tab.click(css("summary", text: "Month 1"))
  tab.click("Copy month 1")
  expect tab.copied() == first_report
}

test "dials that rolled over give way to drums, and undo brings the dials back" {
  tab = open_at_1a()
  read_month(tab, "0111.0")
  before = tab.screen()
  expect tab.count(css(".knob")) == 4
  give_new_meter(tab, "001.0", "0000.0")
  expect shown(tab, ".preview") == "Type all 5 digits that the meter shows"
  expect tab.count(css(".knob")) == 0 and not tab.is_visible("Dials")
  tab.click("Undo")
  expect tab.screen() == before and tab.count(css(".knob")) == 4

  give_new_meter(tab, "001.0", "0000.0")
  read_month(tab, "0002.4 0311.5")
  expect figures(tab) == balanced and ledger_lines(tab)[2] == "1B | new 0000.0 | 0002.4 | 8.4"
  expect shown(tab, ".remarks li")
    == "1B has a new meter, and its use includes 6.0 m³ from the old one."
}

test "drums can give way to dials, which then roll over" {
  tab = open_at_1a()
  give_new_meter(tab, "0106.0", "999.0")
  expect tab.count(css(".knob")) == 4
  read_month(tab, "004.0 003.4 0311.5")
  expect figures(tab) == balanced and ledger_lines(tab)[1] == "1A | new 999.0 | 004.0 | 11.0"
}

test "the main meter can be replaced" {
  tab = open_mill_yard()
  give_new_meter(tab, "01012.0", "0000.0")
  read_month(tab, "0019.0 0111.0 003.4 0311.5")
  expect figures(tab) == balanced and ledger_lines(tab)[0] == "Main | new 0000.0 | 0019.0 | 31.0"
  tab.click("All buildings")
  expect tab.texts(css(".name small"))[0] == "Month 1 · 3 homes · dials · new meter"
  go_into(tab)
  close_month(tab)
  expect shown(tab, ".records, .usual") == "Last 0019.0 | usually 30.2"
}

test "a new meter outlasts a reload, and can be undone, corrected and started over" {
  tab = open_at_1a()
  insist_on_new_meter(tab, "0160.0", "0000.5")
  tab.reload()
  expect shown(tab, ".records") == "New at 0000.5, old one used 60.0 m³"
  tab.click("Undo")
  expect shown(tab, ".records") == "Last 0100.0" and figures(tab) == "31.0 | 31.0 | 0.0 | 1.0"

  insist_on_new_meter(tab, "0160.0", "0000.5")
  give_new_meter(tab, "0106.0", "0000.5")
  read_month(tab, "0005.5 003.4 0311.5")
  expect figures(tab) == balanced
  start_over(tab)
  tab.resize(1280, 800)
  expect ledger_lines(tab)[1] == "1A | 0100.0 | – | –"
  tab.click("Undo")
  expect figures(tab) == balanced and ledger_lines(tab)[1] == "1A | new 0000.5 | 0005.5 | 11.0"
}

test "a correction starts from her figures, wants the old register's digits, and is one step" {
  tab = open_at_1a()
  insist_on_new_meter(tab, "0160.0", "000.5")
  tab.click("New meter")
  expect (tab.value(final_field), tab.value(first_field)) == ("0160.0", "000.5")
  tab.click("Cancel")
  give_new_meter(tab, "106.0", "0000.5")
  expect tab.attribute(final_field, "aria-invalid") == "true"
  tab.type(final_field, "0106.0")
  tab.click("Save")
  expect shown(tab, ".records") == "New at 0000.5, old one used 6.0 m³"
  tab.click("Undo")
  expect shown(tab, ".records") == "New at 000.5, old one used 60.0 m³"
}

test "starting over or clearing the round takes a new main meter away before anything is read" {
  tab = open_mill_yard()
  give_new_meter(tab, "01012.0", "0000.0")
  if each(true, false) {
    start_over(tab)
  } else {
    for control in ["All buildings", "Clear the round", "Clear"] { tab.click(control) }
    go_into(tab)
  }

  expect shown(tab, ".records") == "Last 01000.0"
}

test "a slip in reading the new meter is suggested" {
  tab = open_with_new_1a()
  read_month(tab, "0050.5 003.4 0311.5")
  expect figures(tab) == "−44.9 | 31.0 | 75.9 | 1.0 | Recheck needed"
  expect ledger_lines(tab)[1] == "1A | new 0000.5 | 0050.5 | 56.0"
  expect tab.texts(css(".guess"))[0] == "1A 0050.5 may be 0005.5"
  for _ in 0..2 {
    tab.click(css(".next .go"))
    read_month(tab, "0005.5")
  }

  expect figures(tab) == balanced
}

fn expect_refusal(final: Str, first: Str, field: Str, why: Str) {
  tab = open_at_1a()
  before = tab.screen()
  give_new_meter(tab, final, first)
  expect shown(tab, "form [role=alert]") == "{field}: {why}, with a point before the last."
  expect tab.count(css("[aria-invalid=true]")) == 1
    and tab.attribute(field, "aria-invalid") == "true"
  expect tab.value(final_field) == final and tab.value(first_field) == first
  tab.click("Cancel")
  expect tab.screen() == before
  tab.click("Undo")
  expect gap(tab) == "__._" and tab.is_disabled("Undo")
}

test "a bad final reading is refused, her text stays, and cancelling changes nothing" {
  expect_refusal(each("106.0", "0106", ""), "0000.5", final_field, "it must have 5 digits")
}

test "a bad first reading is refused, her text stays, and cancelling changes nothing" {
  first = each("00.5", "000000.5", "-000.5")
  expect_refusal("0106.0", first, first_field, "it must have 4, 5 or 6 digits")
}

test "New meter is offered only at a meter of her own that has no reading" {
  tab = open_mill_yard()
  read_month(tab, "01031.0 0111.0 locked")
  for lamp in ["Main, read", "1A, read", "1B, estimated", "2A, unread"] {
    tab.click(lamp)
    expect tab.is_visible("New meter") == (lamp is "1B, estimated" | "2A, unread")
  }

  made_up = open_building("juniper")
  expect not made_up.is_visible("New meter")
  read_month(made_up, "0013.5")
  expect not made_up.is_visible("New meter")
}

test "a home that was locked can get its new meter, and keeps its estimate until she reads it" {
  tab = open_at_1a()
  read_month(tab, "locked 003.4 0311.5")
  tab.click("1A, estimated")
  give_new_meter(tab, "0106.0", "0000.5")
  estimate = "Estimated at ≈ 10.0 m³, until you read it"
  with_new_meter = "≈ 1.1 | {estimate} | New at 0000.5, old one used 6.0 m³"
  expect shown(tab, ".gap .segments, .tag, .records") == with_new_meter
  read_month(tab, "0005.5")
  expect figures(tab) == balanced and ledger_lines(tab)[1] == "1A | new 0000.5 | 0005.5 | 11.0"
  tab.click("1A, read")
  expect not tab.is_visible("New meter")

  tab.click("Undo")
  expect shown(tab, ".gap .segments, .tag, .records") == with_new_meter
  tab.click("Undo")
  expect shown(tab, ".gap .segments, .tag, .records") == "≈ 1.1 | {estimate} | Last 0100.0"
}

test "keys that she presses in the form don't reach the pad, whose digits go only when she saves" {
  tab = open_at_1a()
  tap_digits(tab, "01")
  tab.click("New meter")
  for key in ["7", "8", "backspace", "ctrl+z"] { tab.press_in(final_field, key) }
  tab.press("escape")
  expect shown(tab, ".draft") == "01__._" and gap(tab) == "31.0"
  give_new_meter(tab, "0106.0", "0000.5")
  expect shown(tab, ".draft") == "____._"
}

test "the form goes if another tab reads that meter, so its figures can't land on the next" {
  first = open_at_1a()
  second = open_tab(first.address())
  first.click("New meter")
  expect first.is_visible(final_field)
  read_month(second, "0111.0")
  expect not first.is_visible(final_field) and current_meter(first) == "1B"
  give_new_meter(second, "001.0", "0000.0")
  expect shown(first, ".records") == "New at 0000.0, old one used 6.0 m³"
}

fn question(tab: BrowserTab) -> Text { shown(tab, "[role=alertdialog] p") }

test "a wild final reading is questioned, and a no leaves her at the form with nothing changed" {
  (final, counted) = each(("0016.0", "9916.0"), ("0160.0", "60.0"), ("0120.1", "20.1"))
  tab = open_at_1a()
  before = tab.screen()
  give_new_meter(tab, final, "0000.5")
  expect question(tab)
    == "The old meter counted {counted} m³, and the usual use is 10.0 m³ a month. Check the tag."
  if each(true, false) { tab.click("No, go back") } else { tab.press("escape") }
  expect (tab.value(final_field), tab.value(first_field)) == (final, "0000.5")
  tab.click("Cancel")
  expect tab.screen() == before
  tab.click("Undo")
  expect gap(tab) == "__._" and tab.is_disabled("Undo")
}

test "a final reading that counted from nothing to twice the usual is saved at once" {
  (final, counted) = each(("0120.0", "20.0"), ("0106.0", "6.0"), ("0100.0", "0.0"))
  tab = open_at_1a()
  give_new_meter(tab, final, "0000.5")
  expect question(tab) == ""
    and shown(tab, ".records") == "New at 0000.5, old one used {counted} m³"
}

test "a final reading that's behind is questioned, and a yes saves it" {
  tab = open_at_1a()
  give_new_meter(tab, "0099.5", "0000.5")
  expect question(tab).starts_with("The old meter counted −0.5 m³, and")
  tab.click("Yes, save it")
  tap_digits(tab, "00055")
  expect shown(tab, ".preview") == "Used 4.5 m³, unusual"
}

test "each estimated month allows a higher final reading, and the question fits a small phone" {
  set_time_limit(120s)
  (width, height) = each((375, 553), (760, 360))
  tab = open_mill_yard()
  tab.set_reduced_motion(true)
  tab.resize(width, height)
  read_month(tab, "01031.0 locked 003.4 0311.5")
  close_month(tab)
  read_month(tab, "01061.0")
  give_new_meter(tab, "0140.0", "0000.5")
  expect shown(tab, ".records").starts_with("New at 0000.5, old one used 40.0 m³")

  // A correction is measured from the old meter's last reading too.
  give_new_meter(tab, "0140.1", "0000.5")
  expect question(tab).starts_with("The old meter counted 40.1 m³, and the usual use is 10.0 m³")
  window = window_box(width, height)
  box = tab.bounding_box(css("[role=alertdialog]"))
  parts = tab.bounding_boxes(css("[role=alertdialog] :is(h2, p, button)"))
  expect encloses(window, box) and parts.size == 4 and parts.all(part => encloses(box, part))
}

test "a yes saves nothing if another tab has read that meter, or closed its month, since" {
  first = open_at_1a()
  second = open_tab(first.address())
  give_new_meter(first, "0016.0", "0000.5")
  read_month(second, "0111.0")
  if each(true, false) {
    read_month(second, "003.4 0311.5")
    close_month(second)
    read_month(second, "01061.0")
  }

  before = second.screen()
  first.click("Yes, save it")
  expect first.is_visible("Another tab has changed this meter. Look at it again.")
  expect second.screen() == before
}
