// What a person does with the page, for the page tests to share.
import test_tabs { BrowserTab, css, open_tab, role }

pub fn open_building(id: Str) -> BrowserTab {
  tab = open_tab("/?building={id}")
  tab.resize(390, 760)
  tab
}

pub fn tap_digits(tab: BrowserTab, digits: Str) {
  for digit in digits.chars { tab.click(role(:button, "{digit}")) }
}

pub fn enter(tab: BrowserTab, readings: [Str]) {
  for digits in readings {
    tap_digits(tab, digits)
    tab.click("Enter")
  }
}

// The text of all that the selector matches.
pub fn shown(tab: BrowserTab, selector: Str) -> Text { tab.texts(css(selector)).join(" | ") }

pub fn gap(tab: BrowserTab) -> Text { shown(tab, ".gap .segments") }

pub fn current_meter(tab: BrowserTab) -> Text { shown(tab, ".lamp[aria-current] span") }
