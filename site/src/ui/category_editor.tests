import test_tabs { BrowserTab, css, open_tab, role }
import time { Date }
import ./pages {
  add_product, alerts, apply_plan, chips, empty_the_book, figures, pick, pick_to_raise, preview,
  price, question, rename, rows, share_book, show_day, ten_headings,
}

with test_tabs

fn is_closed(tab: BrowserTab) -> Bool { tab.count(css("dialog")) == 0 }

fn products_in(tab: BrowserTab, category: Str) -> Int {
  tab.click("Price list")
  rows(tab, having: " {category} $").size
}

fn agreement(tab: BrowserTab, name: Str) -> Text {
  tab.click("Agreements")
  rows(tab, having: name)[0]
}

fn picked(tab: BrowserTab) -> List<Text> {
  tab.click("Increase")
  chips(tab)
}

// What a picker offers for "r", which Beverages and Drinks both have.
fn offered(tab: BrowserTab, address: Str, opener: Str?, field: Str) -> Text {
  tab.visit(address)
  if opener is some(button) { tab.click(button) }
  tab.type(field, "r")
  options = tab.texts(css("[role=option]")).join(", ")
  tab.press("escape")  // The open list covers the buttons.
  if opener is not none { tab.click("Cancel") }
  options
}

test "a new name reaches the products and the agreement, changes no price, and is saved" {
  set_time_limit(2m)
  tab = open_tab("/")
  rename(tab, "Beverages", " Drinks ")
  expect is_closed(tab) and tab.is_visible("“Beverages” is now “Drinks”.")
  if each(false, true) { tab.reload() }
  expect products_in(tab, "Drinks") == 4
  expect agreement(tab, "Café coffee program").contains("Cafés Drinks 8% off")
  expect price(tab, "Juniper Café", "Espresso").contains("Drinks Café coffee program $58.00 $53.36")
  expect price(tab, "Juniper Café", "Espresso", quantity: 12).contains("$58.00 $51.04")

  preview(tab, "Agreements", [ten_headings, "Tea time,Discount,,,,Beverages,2027-01-01,,,4"])
  expect rows(tab) == ["Row 2 The book has no category named “Beverages”."]
}

test "no picker or filter offers the old name" {
  set_time_limit(2m)
  tab = open_tab("/")
  rename(tab, "Beverages", "Drinks")
  if each(false, true) { tab.reload() }
  for address in ["/products", "/customers/13"] {
    tab.visit(address)
    tab.click("Filter by Category")
    expect tab.screen().contains("Drinks") and not tab.screen().contains("Beverages")
  }

  for options in [
    offered(tab, "/products", "Rename a category", "Category to rename"),
    offered(tab, "/products", "New product", "Product category"),
    offered(tab, "/agreements", "New agreement", "What it's on"),
    offered(tab, "/increase", none, "On"),
  ] {
    expect options.contains("Drinks") and not options.contains("Beverages")
  }
}

test "a blank name is refused, the same one leaves nothing to undo, and capitals can change" {
  tab = open_tab("/")
  rename(tab, "Dairy", "   ")
  expect alerts(tab) == ["Give it a name."]
  pick(tab, "New name", "Dairy")
  expect is_closed(tab) and tab.is_disabled("Undo")

  rename(tab, "Dairy", "DAIRY")
  expect is_closed(tab) and not tab.is_disabled("Undo")
  expect products_in(tab, "DAIRY") == 4
  expect agreement(tab, "School milk scheme").contains("Schools DAIRY 10% off")
}

test "a merge asks first, shares the agreements, and is taken back by one Undo" {
  set_time_limit(2m)
  tab = open_tab("/")
  rename(tab, "Dry goods", "pantry")
  expect question(tab) == [
    "Merge “Dry goods” into “Pantry”?",
    "This moves 4 products and no agreements from “Dry goods” to “Pantry”. The agreements on either will cover the products of both, so prices may change.",
  ]
  tab.click(css("dialog.confirm button", text: "Cancel"))
  tab.click("Cancel")
  expect products_in(tab, "Dry goods") == 4 and tab.is_disabled("Undo")

  rename(tab, "Dry goods", "pantry")
  tab.click("Merge")
  expect products_in(tab, "Pantry") == 8
  expect price(tab, "Casa Lucia", "sugar").contains("Kitchen staples $38.00 $35.72")
  expect price(tab, "Casa Lucia", "flour", quantity: 50).contains("$26.00 $24.44")
  expect price(tab, "Saffron House", "Basmati").contains("$34.00 $32.00")

  tab.click("Undo")
  expect products_in(tab, "Dry goods") == 4 and tab.is_disabled("Undo")
  expect price(tab, "Casa Lucia", "sugar").contains("List price $38.00 $38.00")
  expect price(tab, "Casa Lucia", "flour", quantity: 50).contains("$26.00 $22.36")
}

test "a merge keeps every product and agreement, and each side's agreements reach the other" {
  tab = open_tab("/")
  rename(tab, "Beverages", "Pantry")
  expect question(tab)[1].starts_with("This moves 4 products and 1 agreement from")
  tab.click("Merge")
  expect rows(tab).size == 16
  tab.click("Agreements")
  expect rows(tab).size == 22
  expect price(tab, "Juniper Café", "Olive oil").contains("$42.00 $38.64")
  expect price(tab, "Casa Lucia", "Espresso").contains("$58.00 $54.52")
  expect price(tab, "Casa Lucia", "Olive oil").contains("$42.00 $37.50")
}

test "a merge that would leave an overlap, even in the past, names both agreements" {
  tab = open_tab("/")
  preview(tab, "Agreements", [
    ten_headings,
    "Old flour deal,Discount,,Restaurants,,Dry goods,2025-01-01,2025-06-30,,4",
  ])
  tab.click("Import this file")
  saved = tab.stored(:unsent, "book")
  rename(tab, "Dry goods", "Pantry")
  expect alerts(tab) == [
    "These can't be merged, since “Old flour deal” (Jan 1, 2025 to Jun 30, 2025) would overlap “Kitchen staples” (From Dec 21, 2024), which has the same rank. Change the dates of one of them, or delete it.",
  ]
  expect question(tab).is_empty() and tab.stored(:unsent, "book") == saved
}

test "for a withdrawal, a rename isn't a change by hand" {
  tab = open_tab("/increase")
  pick_to_raise(tab, "Dairy")
  apply_plan(tab)
  rename(tab, "Dairy", "Chilled")
  show_day(tab, "2027-04-01")
  expect rows(tab, having: "Butter")[0].contains("Chilled $49.88")

  tab.click("Increase")
  tab.click("Withdraw")
  expect question(tab)[1]
    == "5% on 4 products from Apr 1, 2027. List prices, costs and net prices go back to what they were."
  tab.click("Withdraw it")
  tab.click("Price list")
  expect rows(tab, having: "Butter")[0].contains("Chilled $47.50")
}

test "a category that only an agreement names can be renamed" {
  tab = open_tab("/")
  preview(tab, "Products", [
    "Product,Category",
    `"Whole milk, 4 gal",Pantry`,
    `"Oat milk, 12 qt",Pantry`,
    `"Butter, 10 lb",Pantry`,
    `"Mozzarella, 6 lb",Pantry`,
  ])
  tab.click("Import this file")
  rename(tab, "Dairy", "Milk")
  expect agreement(tab, "School milk scheme").contains("Schools Milk 10% off")
  expect products_in(tab, "Pantry") == 8
}

test "a merge saves nothing if another tab changed the book during the question" {
  set_time_limit(2m)
  (tab, other) = (open_tab("/"), open_tab("/products", browser: "other"))
  rename(tab, "Dry goods", "Pantry")
  add_product(other, "Oats", "Dry goods")
  saved = share_book(tab, other, each(true, false))
  tab.click("Merge")
  expect alerts(tab) == ["The book changed in another tab, so nothing was renamed."]
  expect tab.stored(:unsent, "book") == saved and rows(tab, having: "Dry goods").size == 5

  tab.click("Save")
  expect question(tab)[1].starts_with("This moves 5 products")
}

test "Save goes by another tab's rename, even one that this tab hasn't heard of" {
  set_time_limit(2m)
  (tab, other) = (open_tab("/products"), open_tab("/", browser: "other"))
  tab.click("Rename a category")
  pick(tab, "Category to rename", "Dairy")
  tab.type("New name", "Chilled")
  theirs = each("Dairy", "Pantry")
  rename(other, theirs, "CHILLED")
  saved = share_book(tab, other, false)
  tab.click("Save")
  expect tab.stored(:unsent, "book") == saved
  if theirs == "Dairy" {
    expect alerts(tab) == ["That category is no longer in the book."]
  } else {
    expect question(tab)[0] == "Merge “Dairy” into “CHILLED”?"
  }
}

test "a category has to be picked, and an empty book has none to rename" {
  tab = open_tab("/products")
  tab.click("Rename a category")
  pick(tab, "New name", "Chilled")
  expect alerts(tab) == ["Pick a category from the list."]
  tab.click("Cancel")
  empty_the_book(tab)
  expect tab.is_disabled("Rename a category")
}

test "the pick on the Increase screen follows a rename, and its Undo and Redo" {
  set_time_limit(2m)
  tab = open_tab("/increase")
  pick_to_raise(tab, "Dairy")
  before = figures(tab)
  expect before.size == 4
  rename(tab, "Dairy", "Chilled")
  expect picked(tab) == ["Chilled"] and figures(tab) == before
  tab.click("Undo")
  expect picked(tab) == ["Dairy"] and figures(tab) == before
  tab.click("Redo")
  pick_to_raise(tab, "Pantry")
  expect picked(tab) == ["Chilled", "Pantry"]
  tab.click("Undo")
  expect picked(tab) == ["Dairy", "Pantry"]
}

test "a pick follows a merge only once that's saved, and Undo puts back what was picked" {
  set_time_limit(2m)
  tab = open_tab("/increase")
  pick_to_raise(tab, "Dry goods")
  if each(false, true) { pick_to_raise(tab, "Pantry") }
  before = picked(tab)
  rename(tab, "Dry goods", "Pantry")
  tab.click(css("dialog.confirm button", text: "Cancel"))
  tab.click("Cancel")
  expect picked(tab) == before

  rename(tab, "Dry goods", "Pantry")
  tab.click("Merge")
  expect picked(tab) == ["Pantry"]
  tab.click("Undo")
  expect picked(tab) == before
}

fn filtered_to(category: Str) -> BrowserTab {
  tab = open_tab("/products")
  tab.click("Filter by Category")
  tab.click(role(:checkbox, category))
  tab.press("escape")
  tab
}

test "the price list's filter follows a rename, and its Undo" {
  set_time_limit(2m)
  tab = filtered_to("Beverages")
  rename(tab, "Beverages", "Drinks")
  expect rows(tab).size == 4 and rows(tab, having: "Drinks").size == 4
  tab.click("Undo")
  expect rows(tab).size == 4 and rows(tab, having: "Beverages").size == 4
}

test "the price list's filter follows a merge, and its Undo and Redo" {
  set_time_limit(2m)
  tab = filtered_to("Dry goods")
  expect rows(tab).size == 4
  rename(tab, "Dry goods", "Pantry")
  tab.click("Merge")
  expect rows(tab).size == 8
  tab.click("Undo")
  expect rows(tab).size == 4 and rows(tab, having: "Dry goods").size == 4
  tab.click("Redo")
  expect rows(tab).size == 8
}

test "a filtered price list keeps its page and its search through a rename" {
  set_time_limit(2m)
  tab = open_tab("/")
  cheeses = List.filled_by(30, at => "Cheese {at},Dairy,9,5")
  preview(tab, "Products", [Text("Product,Category,List price,Cost")] + cheeses)
  for target in ["Import this file", "Price list", "Filter by Category"] { tab.click(target) }

  tab.click(role(:checkbox, "Dairy"))
  tab.press("escape")
  pick(tab, "Search", "cheese")
  tab.click("Next page")
  rename(tab, "Dairy", "Milk, eggs: 50% & more")
  expect rows(tab).size == 5 and rows(tab)[0].starts_with("Cheese 25 Milk, eggs: 50% & more")
}

test "a category of 500 products and 1,000 agreements is renamed, and then merged" {
  set_time_limit(5m)
  tab = open_tab("/")
  products = List.filled_by(500, at => "Product {at},Bev,30,18")
  preview(tab, "Products", [Text("Product,Category,List price,Cost")] + products)
  tab.click("Import this file")
  deals = List.filled_by(1000, at => {
    day = Date.from_day_number(20_000 + at)
    "Deal {at},Discount,,,,Bev,{day},{day},,4"
  })

  preview(tab, "Agreements", [Text(ten_headings)] + deals)
  tab.click("Import this file")
  rename(tab, "Bev", "Drinks")
  rename(tab, "Drinks", "beverages")
  expect question(tab)[1].starts_with("This moves 500 products and 1,000 agreements from")
  tab.click("Merge")
  expect price(tab, "Riverside Hospital", "Espresso").contains("Beverages Deal 878 through")
}
