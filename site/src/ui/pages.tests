// What the page tests share. They open the sample book, on Monday, March 1, 2027.
import test_tabs { BrowserTab, css }

// The text of each row that has this in it.
pub fn rows(tab: BrowserTab, having: Str = "") -> List<Text> {
  tab.texts(css("tbody tr")).filter(row => row.contains(having))
}

pub fn figures(tab: BrowserTab) -> List<Text> { tab.texts(css(".stats .figure")) }

pub fn pick(tab: BrowserTab, field: Str, typed: Str) {
  tab.type(field, typed)
  tab.press("enter")
}

pub fn alerts(tab: BrowserTab) -> List<Text> { tab.texts(css(".alert")) }

pub fn show_day(tab: BrowserTab, date: Str) { pick(tab, "As of", date) }
