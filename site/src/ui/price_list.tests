import test_tabs { css, open_tab }
import ./pages { alerts, apply_plan, rows, show_day }

with test_tabs

test "a new list price waits for its day, and then discounts follow it" {
  tab = open_tab("/products")
  tab.click("Butter, 10 lb")
  tab.type("New list price", "50")
  tab.type("Starting", "2027-05-01")
  tab.click("Save")
  expect rows(tab, having: "Butter")
    == ["Butter, 10 lb Dairy $50.00 from May 1, 2027 $47.50 $35.00 26.31%"]
  tab.click("Butter, 10 lb")
  expect tab.texts(css(".history")) == ["At first $47.50", "$50.00 from May 1, 2027"]
  tab.click("Cancel")

  tab.click("Customers")
  show_day(tab, "2027-05-01")
  expect rows(tab, having: "Butter") == ["Butter, 10 lb Dairy Café terms $50.00 $48.00 27.08%"]
}

test "a new product needs its amounts, and gets its category's agreements" {
  tab = open_tab("/products")
  tab.click("New product")
  tab.type("Name", "Cocoa")
  tab.type("Product category", "beverages")
  tab.type("New list price", "20")
  tab.click("Save")
  expect alerts(tab) == ["Give it a list price and a cost."]
  tab.type("New cost", "9.20")
  tab.click("Save")
  tab.click("Customers")
  expect rows(tab, having: "Cocoa")
    == ["Cocoa Beverages Café coffee program $20.00 $18.40 $17.60 from 12 50.00%"]
}

test "undoing a product's deletion doesn't reopen its editor" {
  tab = open_tab("/products")
  tab.click("Butter, 10 lb")
  tab.click("Delete")
  tab.click("Delete all")
  expect rows(tab).size == 15
  tab.click("Undo")
  expect rows(tab).size == 16 and tab.count(css("dialog")) == 0
}

test "a cost that's left blank keeps an increase that comes before the new price" {
  tab = open_tab("/increase")
  tab.type("Your costs rise by, in %", "10")
  apply_plan(tab)
  tab.click("Price list")
  tab.click("Butter, 10 lb")
  tab.type("New list price", "55")
  tab.type("Starting", "2027-05-01")
  tab.click("Save")
  show_day(tab, "2027-05-01")
  expect rows(tab, having: "Butter") == ["Butter, 10 lb Dairy $55.00 $38.50 30.00%"]
}

test "a deleted product takes its agreements with it" {
  tab = open_tab("/products")
  tab.click("Oat milk, 12 qt")
  tab.click("Delete")
  expect tab.is_visible("This also deletes 2 agreements.")
  tab.click("Delete all")
  tab.click("Agreements")
  expect rows(tab).size == 20
}

test "an amount that's higher than the next one planned gets a warning, and can be saved" {
  tab = open_tab("/increase")
  tab.type("Your costs rise by, in %", "10")
  apply_plan(tab)
  tab.click("Price list")
  tab.click("Butter, 10 lb")
  for price in ["48", "49.88"] {
    tab.type("New list price", price)
    expect alerts(tab).is_empty()
  }

  tab.type("New list price", "55")
  tab.type("New cost", "38.51")
  expect alerts(tab) == [
    "This list price would fall to $49.88 on Apr 1, 2027, as already planned.",
    "This cost would fall to $38.50 on Apr 1, 2027, as already planned.",
  ]

  // On that day they'd replace the planned amounts.
  tab.type("Starting", "2027-04-01")
  expect alerts(tab).is_empty()
  tab.type("Starting", "2027-03-01")
  tab.click("Save")
  expect rows(tab, having: "Butter")[0].contains("$49.88 from Apr 1, 2027 $55.00 $38.51")
}
