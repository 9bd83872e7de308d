// What the page tests share. They open the sample book, on Monday, March 1, 2027.
import test_tabs { BrowserTab, css }

// The text of each row that has this in it.
pub fn rows(tab: BrowserTab, having: Str = "") -> List<Text> {
  tab.texts(css("tbody tr")).filter(row => row.contains(having))
}

pub fn figures(tab: BrowserTab) -> List<Text> { tab.texts(css(".stats .figure")) }

pub fn pick(tab: BrowserTab, field: Str, typed: Str) {
  tab.type(field, typed)
  tab.press("enter")
}

pub fn alerts(tab: BrowserTab) -> List<Text> { tab.texts(css(".alert")) }

pub fn show_day(tab: BrowserTab, date: Str) { pick(tab, "As of", date) }

pub fn rename(tab: BrowserTab, from: Str, typed: Str) {
  tab.click("Price list")
  tab.click("Rename a category")
  pick(tab, "Category to rename", from)
  tab.type("New name", typed)
  tab.click("Save")
}

// Fills in a promise on olive oil for the customer who's open, and leaves it unsaved.
pub fn write_oil_promise(tab: BrowserTab, price: Str) {
  tab.click("New agreement")
  tab.type("Name", "Own oil")
  tab.click("Promise")
  pick(tab, "What it's on", "olive")
  tab.type("First day", "2027-03-10")
  tab.type("Promised through", "2027-03-31")
  tab.type("Price each, row 1", price)
}

// A row of a customer's sheet.
pub fn price(
  tab: BrowserTab,
  customer: Str,
  product: Str,
  day: Str = "2027-03-01",
  quantity: Int = 1,
) -> Text {
  tab.click("Customers")
  tab.click(customer)
  show_day(tab, day)
  tab.type("Quantity", "{quantity}")
  rows(tab, having: product)[0]
}

pub const ten_headings =
  "Agreement,Kind,Customer,Group,Product,Category,First day,Last day,Quantity,Amount"

pub fn choose(tab: BrowserTab, kind: Str, bytes: [u8]) {
  tab.click("Import")
  tab.type("Kind of file", kind)
  tab.add_file("ours.csv", "text/csv", bytes)
  tab.type(css("main input[type=file]"), "ours.csv")
}

pub fn preview(tab: BrowserTab, kind: Str, lines: [Text]) { choose(tab, kind, lines.join("\n")) }
