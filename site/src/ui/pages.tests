// What the page tests share. They open the sample book, on Monday, March 1, 2027.
import test_tabs { BrowserTab, css, open_tab, role }

// The text of each row that has this in it.
pub fn rows(tab: BrowserTab, having: Str = "") -> List<Text> {
  tab.texts(css("tbody tr")).filter(row => row.contains(having))
}

pub fn figures(tab: BrowserTab) -> List<Text> { tab.texts(css(".stats .figure")) }

pub fn pick(tab: BrowserTab, field: Str, typed: Str) {
  tab.type(field, typed)
  tab.press("enter")
}

pub fn alerts(tab: BrowserTab) -> List<Text> { tab.texts(css(".alert")) }

// The title and the detail of the question that's open.
pub fn question(tab: BrowserTab) -> List<Text> {
  tab.texts(css("dialog.confirm h2, dialog.confirm p"))
}

// What's picked in "On", on the Increase screen.
pub fn chips(tab: BrowserTab) -> List<Text> {
  tab.texts(css(".chip")).map(chip => chip.replace(" ×", ""))
}

pub fn show_day(tab: BrowserTab, date: Str) { pick(tab, "As of", date) }

pub fn rename(tab: BrowserTab, from: Str, typed: Str) {
  tab.click("Price list")
  tab.click("Rename a category")
  pick(tab, "Category to rename", from)
  tab.type("New name", typed)
  tab.click("Save")
}

pub fn add_product(tab: BrowserTab, name: Str, category: Str, list: Str = "20", cost: Str = "9") {
  tab.click("Price list")
  tab.click("New product")
  tab.type("Name", name)
  tab.type("Product category", category)
  tab.type("New list price", list)
  pick(tab, "New cost", cost)
}

// Changes one field of a product, from the As of day.
pub fn set_amount(tab: BrowserTab, product: Str, field: Str, amount: Str) {
  tab.click("Price list")
  tab.click(product)
  pick(tab, field, amount)
}

pub fn add_group(tab: BrowserTab, name: Str) {
  tab.click("New group")
  tab.type("Name", name)
  tab.click("Save")
}

pub fn empty_the_book(tab: BrowserTab) {
  for target in ["This book", "Start an empty book", "Replace"] { tab.click(target) }
}

pub fn pick_to_raise(tab: BrowserTab, goods: Str) {
  tab.type("On", goods)
  tab.click(role(:option, goods))
}

pub fn apply_plan(tab: BrowserTab) {
  tab.click("Apply increase")
  tab.click("Apply")
}

// Applies 5% on everything from April 1, with net prices, and then opens this section.
pub fn after_increase(section: Str, cost_rise: Str = "0") -> BrowserTab {
  tab = open_tab("/increase")
  tab.type("Your costs rise by, in %", cost_rise)
  tab.click("Raise net prices too")
  apply_plan(tab)
  tab.click(section)
  tab
}

// Applies 5% from June 1 and then 2% from April 1, both with net prices.
pub fn after_two_increases() -> BrowserTab {
  tab = open_tab("/increase")
  tab.click("Raise net prices too")
  for (rate, start) in [("5", "2027-06-01"), ("2", "2027-04-01")] {
    tab.type("Raise prices by, in %", rate)
    tab.type("Starting", start)
    apply_plan(tab)
  }

  tab
}

// Has the first tab find the second's book in its storage, and returns that. Unless `is_heard`, the
// first hasn't been told of it yet.
pub fn share_book(tab: BrowserTab, other: BrowserTab, is_heard: Bool) -> ignorable Text? {
  saved = other.stored(:unsent, "book")
  expect saved is not none
  tab.store(:unsent, "book", saved, is_heard: is_heard)
  saved
}

// Fills in a discount, and leaves it unsaved.
pub fn write_discount(tab: BrowserTab, buyers: Str, goods: Str, percent: Str = "10") {
  tab.click("New agreement")
  tab.type("Name", "Spring offer")
  pick(tab, "Who it's for", buyers)
  pick(tab, "What it's on", goods)
  tab.type("Percent off, row 1", percent)
}

// Fills in a promise on olive oil for the customer who's open, and leaves it unsaved.
pub fn write_oil_promise(tab: BrowserTab, price: Str) {
  tab.click("New agreement")
  tab.type("Name", "Own oil")
  tab.click("Promise")
  pick(tab, "What it's on", "olive")
  tab.type("First day", "2027-03-10")
  tab.type("Promised through", "2027-03-31")
  tab.type("Price each, row 1", price)
}

// A row of a customer's sheet.
pub fn price(
  tab: BrowserTab,
  customer: Str,
  product: Str,
  day: Str = "2027-03-01",
  quantity: Int = 1,
) -> Text {
  tab.click("Customers")
  tab.click(role(:link, customer))
  show_day(tab, day)
  tab.type("Quantity", "{quantity}")
  rows(tab, having: product)[0]
}

// Blue Door has a net price of $38.00 for it.
pub fn butter_row(tab: BrowserTab, day: Str) -> Text {
  price(tab, "Blue Door Bakery", "Butter", day: day)
}

pub const ten_headings =
  "Agreement,Kind,Customer,Group,Product,Category,First day,Last day,Quantity,Amount"

pub fn choose(tab: BrowserTab, kind: Str, bytes: [u8]) {
  tab.click("Import")
  tab.type("Kind of file", kind)
  tab.add_file("ours.csv", "text/csv", bytes)
  tab.type(css("main input[type=file]"), "ours.csv")
}

pub fn preview(tab: BrowserTab, kind: Str, lines: [Text]) { choose(tab, kind, lines.join("\n")) }
