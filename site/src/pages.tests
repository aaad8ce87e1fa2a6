// Helpers for the page tests.
import test_tabs { BrowserTab, css }

pub fn verdict(tab: BrowserTab) -> List<Text> { tab.texts(css("#verdict > *")) }

pub fn sum(tab: BrowserTab) -> Text { tab.texts(css(".sum")).join("") }

pub fn enter(tab: BrowserTab, field: Str, text: Str) {
  tab.type(field, text)
  tab.press("enter")
}
