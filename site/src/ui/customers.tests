import test_tabs { BrowserTab, css, open_tab }
import ./pages { figures, rows, show_day, write_oil_promise }

with test_tabs

test "the first customer's prices show, each with its agreement" {
  tab = open_tab("/")
  expect tab.texts(css("h1")) == ["Alder Street Coffee"]
  expect figures(tab) == ["16", "1", "0"]
  expect rows(tab, having: "Espresso") == [
    "Espresso beans, 5 lb Beverages Alder espresso contract through Oct 31, 2027 $58.00 $49.50 17.17%",
  ]
  expect rows(tab, having: "House")
    == ["House blend, 5 lb Beverages Café coffee program $46.00 $42.32 $40.48 from 12 24.38%"]
}

test "a larger quantity reaches a break, and shows its total" {
  tab = open_tab("/")
  tab.click("Northside Catering")
  expect rows(tab, having: "flour")
    == ["Bread flour, 50 lb Dry goods List price $26.00 $26.00 $24.70 from 20 34.61%"]
  tab.type("Quantity", "50")
  expect rows(tab, having: "flour")
    == ["Bread flour, 50 lb Dry goods Flour by the pallet $26.00 $22.36 $1,118.00 23.97%"]
  expect figures(tab) == ["2", "0", "0"]
}

test "a promise holds on its last day, and not the day after" {
  tab = open_tab("/")
  tab.type("As of", "2027-10-31")
  tab.press("enter")
  expect rows(tab, having: "Espresso")[0].contains("$49.50")
  tab.type("As of", "2027-11-01")
  tab.press("enter")
  expect rows(tab, having: "Espresso")[0].contains("Café coffee program $58.00 $53.36")
  tab.click("Back to today")
  expect tab.value("As of") == "2027-03-01"
}

test "a thin margin is counted and marked" {
  tab = open_tab("/customers/12")
  expect figures(tab) == ["16", "0", "1"]
  expect tab.texts(css(".margin.thin")) == ["7.89%"]
}

test "customers are found without their accents" {
  tab = open_tab("/")
  tab.type("Find a customer", "cafe")
  expect tab.texts(css("aside a")) == ["Juniper Café"]
  tab.type("Find a customer", "zz")
  expect tab.is_visible("Nobody has that name.")
}

test "a link to a customer who has gone says so" {
  expect open_tab("/customers/999").is_visible("That customer isn't in the book.")
}

test "the downloaded sheet has the prices on the screen, and no margins" {
  tab = open_tab("/")
  tab.type("Quantity", "12")
  tab.type("Find a product", "house")
  tab.click("Download as CSV")
  [file] = tab.downloads() else panic("there's one download")
  expect file.name == "Alder Street Coffee 2027-03-01.csv"
  expect file.text().lines()[1..] == [`"House blend, 5 lb",Beverages,12,46.00,40.48,485.76`]
}

test "a customer's promises are called safe only until the first of them ends" {
  tab = open_tab("/customers/18")
  expect figures(tab)[1] == "2" and tab.is_visible("safe through Mar 21, 2027")
}

fn promises_note(tab: BrowserTab) -> Text { tab.texts(css(".stats dd"))[3] }

test "a promise isn't called safe past the day before a dearer one takes over" {
  (price, last) = each(("41", "Mar 9"), ("37.50", "Mar 21"), ("36", "Mar 21"))
  tab = open_tab("/customers/18")
  write_oil_promise(tab, price)
  tab.click("Save")
  expect promises_note(tab) == "safe through {last}, 2027"
}

test "a sheet says where a promise starts, if only larger orders have one that day" {
  tab = open_tab("/customers/16")
  expect figures(tab)[1] == "0" and promises_note(tab) == "a promise starts at 10 units"
  tab.type("Quantity", "10")
  expect figures(tab)[1] == "1" and promises_note(tab) == "safe through Aug 13, 2027"
  tab.type("Quantity", "1")
  show_day(tab, "2027-08-14")
  expect promises_note(tab) == "no promises"
}

test "a quantity that isn't a whole number gets a message while it's being typed" {
  tab = open_tab("/customers/16")
  tab.type("Quantity", "2.5")
  expect tab.has_text(css("main"), "Enter a whole number from 1 to 1,000,000.")
  expect tab.is_focused("Quantity")
}

test "a net price with a last day is locked too, so the summary only says that nothing is promised" {
  tab = open_tab("/agreements")
  tab.click("Blue Door butter handshake")
  tab.type("Last day, if any", "2027-10-31")
  tab.click("Save")
  tab.visit("/customers/12")
  expect rows(tab, having: "handshake")[0].contains("through Oct 31, 2027")
  expect figures(tab)[1] == "0" and promises_note(tab) == "no promises"
}
