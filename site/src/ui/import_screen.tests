import test_tabs { BrowserTab, css, open_tab }
import unicode
import ./pages {
  add_product, after_increase, alerts, choose, empty_the_book, figures, pick, preview, price,
  question, rows, share_book, show_day, ten_headings, write_discount,
}

with test_tabs

const new_costs: List<Text> = ["Product,Cost", `"mozzarella, 6 lb",20.00`, `"Butter, 10 lb",35`]

fn with_empty_book() -> BrowserTab {
  tab = open_tab("/import")
  empty_the_book(tab)
  tab.reload()
  tab
}

test "three files fill an empty book" {
  set_time_limit(2m)
  tab = with_empty_book()
  choose(
    tab,
    "Products",
    [
      "\u{feff}Product,Category,List price,Cost",
      `"Flour, 50 lb",Dry goods,$26.00,17`,
      `Mixer,Equipment,"$1,250.00",900`,
      "",
    ].join("\r\n"),
  )
  expect figures(tab) == ["2", "0", "0", "0"]
  expect rows(tab) == [
    "Dry goods Category",
    "Equipment Category",
    "Flour, 50 lb Product Dry goods · List price $26.00 · Cost $17.00",
    "Mixer Product Equipment · List price $1,250.00 · Cost $900.00",
  ]
  tab.click("Import this file")

  preview(tab, "Customers", ["group,CUSTOMER,Route", "Cafés,Dock Café,North", ",Hill School,South"])
  expect figures(tab) == ["2", "0", "0", "0"] and tab.is_visible("Ignored column: “Route”.")
  expect rows(tab) == ["Cafés Group", "Dock Café Customer Cafés", "Hill School Customer No group"]
  tab.click("Import this file")

  preview(tab, "Agreements", [
    ten_headings,
    "Café terms,Discount,,cafés,,,2027-01-01,,,4%",
    `Hill flour,Promise,Hill School,,"Flour, 50 lb",,3/1/2027,6/30/2027,1,22.50`,
    "Café terms,Discount,,cafés,,,2027-01-01,,10,7.5",
  ])
  expect figures(tab) == ["2", "0", "0", "0"]
  expect rows(tab) == [
    "Café terms Discount Cafés · All products · 4% off, 7.5% off from 10 · From Jan 1, 2027",
    "Hill flour Promise Hill School · Flour, 50 lb · $22.50 · Mar 1, 2027 to Jun 30, 2027",
  ]
  tab.click("Import this file")

  tab.reload()
  expect price(tab, "Dock Café", "Flour", quantity: 9).contains("$26.00 $24.96")
  expect price(tab, "Dock Café", "Flour", quantity: 10).contains("$26.00 $24.05")
  expect price(tab, "Dock Café", "Mixer").contains("$1,250.00 $1,200.00")
  expect price(tab, "Hill School", "Flour", day: "2027-06-30").contains("$26.00 $22.50")
  expect price(tab, "Hill School", "Flour", day: "2027-07-01").contains("$26.00 $26.00")
}

test "new costs start on the chosen day, which at first is the As of day" {
  tab = open_tab("/import")
  preview(tab, "Products", new_costs)
  if each(true, false) {
    tab.type("Amounts start", "2027-04-01")
  } else {
    show_day(tab, "2027-04-01")
  }

  expect tab.value("Amounts start") == "2027-04-01"
  expect figures(tab) == ["0", "1", "1", "0"] and tab.stored(:unsent, "book") is none
  expect alerts(tab) == ["1 price would turn thin on Apr 1, 2027."]
  expect rows(tab)
    == ["Casa Lucia Mozzarella, 6 lb $23.00 13.04%", "Mozzarella, 6 lb Cost $19.00 $20.00"]
  tab.click("Import this file")

  preview(tab, "Products", new_costs)
  expect alerts(tab) == ["This file changes nothing."] and tab.is_disabled("Import this file")
  for (day, margin) in [("2027-03-31", "17.39%"), ("2027-04-01", "13.04%")] {
    expect price(tab, "Casa Lucia", "Mozzarella, 6 lb", day: day)
      .ends_with("$27.00 $23.00 {margin}")
  }
}

test "a starting day that's half typed isn't taken for the last whole one" {
  tab = open_tab("/import")
  preview(tab, "Products", new_costs)
  tab.focus("Amounts start")
  for key in each("0 4 3 1", "backspace").words() { tab.press(key) }

  expect alerts(tab) == ["Choose the day on which the amounts start."]
  expect not tab.is_visible("Import this file")
}

test "every bad row is listed, and blocks the whole file" {
  tab = open_tab("/import")
  preview(tab, "Products", [
    "Product,Category,List price,Cost",
    "Rye flour,Dry goods,30,20",
    "Spelt,Dry goods,31.005,20",
    ",,,",
    "Yeast,Dry goods,9,",
    "rye flour,Dry goods,32,20",
  ])
  expect rows(tab, having: "Row") == [
    "Row 3 List price “31.005” has more than two decimals.",
    "Row 5 A new product needs a cost.",
    "Row 6 It has the same product as row 2.",
  ]
  expect figures(tab) == ["1", "0", "0", "3"] and tab.is_disabled("Import this file")
  tab.click("Price list")
  expect rows(tab).size == 16
}

test "a file's agreements are refused in the editor's words" {
  tab = open_tab("/agreements")
  write_discount(tab, "northside", "dairy", percent: "3")
  tab.type("First day", "2027-04-02")
  tab.type("Last day, if any", "2027-04-01")
  tab.click("Save")
  expect alerts(tab) == ["Its last day is before its first."]
  tab.click("Cancel")

  preview(tab, "Agreements", [
    ten_headings,
    "Spring offer,Discount,Northside Catering,,,Dairy,2027-04-02,2027-04-01,,3",
    "Dairy price,Net price,Northside Catering,,,Dairy,2027-04-01,,,20",
    `Butter lock,Promise,Northside Catering,,"Butter, 10 lb",,2027-04-01,,,45`,
  ])
  expect figures(tab)[3] == "3"
  expect rows(tab) == [
    "Row 2 Its last day is before its first.",
    "Row 3 A net price or a promise has to be on one product.",
    "Row 4 A promise needs a last day.",
  ]
}

test "a clash names the other agreement or its row" {
  tab = open_tab("/import")
  spring = "Spring,Discount,Northside Catering,,,,2027-03-01,2027-05-31,1,3"
  preview(tab, "Agreements", [
    ten_headings,
    `New butter,Net price,Blue Door Bakery,,"Butter, 10 lb",,2027-04-01,,1,40`,
    spring,
    "Summer,Discount,Northside Catering,,,,2027-05-31,,1,2",
  ])
  expect rows(tab) == [
    "Row 2 This overlaps “Blue Door butter handshake” (From May 1, 2023), which has the same rank. An import never edits an agreement.",
    "Row 3 This overlaps “Summer” in row 4, which has the same rank.",
    "Row 4 This overlaps “Spring” in row 3, which has the same rank.",
  ]
  expect tab.is_disabled("Import this file")

  preview(tab, "Agreements", [
    ten_headings,
    spring,
    "Summer,Discount,Northside Catering,,,,2027-06-01,,1,2",
  ])
  tab.click("Import this file")
  tab.click("Agreements")
  expect rows(tab).size == 24
  expect price(tab, "Northside Catering", "sugar", day: "2027-05-31").contains("$36.86")
  expect price(tab, "Northside Catering", "sugar", day: "2027-06-01").contains("$37.24")
}

test "a file can break a promise after a warning, and one Undo takes it all back" {
  tab = open_tab("/import")
  preview(tab, "Customers", ["Customer,Group", "Ember & Oak,", "Saffron House,Hotels"])
  expect figures(tab) == ["0", "2", "0", "0"]
  expect alerts(tab) == [
    "Ember & Oak's $37.50 under “Olive harvest lock” becomes $42.00 on Mar 1, 2027, which breaks a promise on Olive oil, 3 L. 1 other customer is hit.",
  ]
  expect rows(tab)
    == ["Ember & Oak Group Restaurants No group", "Saffron House Group Restaurants Hotels"]
  tab.click("Import this file")
  expect price(tab, "Saffron House", "Olive oil").contains("$42.00 $39.90")
  tab.click("Undo")
  for customer in ["Ember & Oak", "Saffron House"] {
    expect price(tab, customer, "Olive oil").contains("$42.00 $37.50")
    expect tab.has_text(css("article hgroup"), "Restaurants")
  }

  expect tab.is_disabled("Undo")
}

test "nothing is saved if the book has changed since the preview, which is then shown afresh" {
  (tab, other) = (open_tab("/import"), open_tab("/products", browser: "other"))
  tab.type("Amounts start", "2027-04-01")
  preview(tab, "Products", new_costs)
  other.click("Mozzarella, 6 lb")
  other.type("New cost", "19.50")
  other.click("Save")
  is_heard = each(true, false)
  saved = share_book(tab, other, is_heard)
  expect tab.is_visible("Preview again") == is_heard

  tab.click("Import this file")
  expect tab.stored(:unsent, "book") == saved
  expect tab.is_visible("The book has changed, so nothing was imported. Check the new preview.")
  expect rows(tab, having: "Cost") == ["Mozzarella, 6 lb Cost $19.50 $20.00"]
  tab.click("Import this file")
  expect price(tab, "Casa Lucia", "Mozzarella", day: "2027-03-31").ends_with("15.21%")
  expect price(tab, "Casa Lucia", "Mozzarella", day: "2027-04-01").ends_with("13.04%")
}

test "a blocked file can be previewed again once another tab has ended its clash" {
  (tab, other) = (open_tab("/import"), open_tab("/agreements"))
  preview(tab, "Agreements", [ten_headings, "New terms,Discount,,Hotels,,,4/1/2027,,,6"])
  other.click("Hotel terms")
  other.click("Delete")
  expect figures(tab) == ["0", "0", "0", "1"]
  tab.click("Preview again")
  expect figures(tab) == ["1", "0", "0", "0"] and not tab.is_disabled("Import this file")
}

test "a file in another encoding, or of another kind, is refused with advice" {
  tab = open_tab("/import")
  choose(tab, "Customers", concat(["Customer,Group\nCaf", [u8(0xe9)]]))
  expect alerts(tab)
    == ["This isn't a UTF-8 CSV file. In your spreadsheet, choose Save As, and then “CSV UTF-8”."]
  preview(tab, "Customers", new_costs)
  expect alerts(tab)[0]
    .starts_with("Row 1 lacks Customer and Group, which a file of customers needs.")
  expect not tab.is_visible("Import this file")
  tab.type("Kind of file", "Products")
  expect figures(tab) == ["0", "1", "1", "0"]
}

test "a promise is judged by the whole file, and a new customer has none to break" {
  tab = open_tab("/import")
  dearer = `Own oil,Promise,Casa Lucia,,"Olive oil, 3 L",,3/10/2027,3/31/2027,1,41`
  preview(tab, "Agreements", [ten_headings, dearer, dearer.replace("Casa Lucia", "Saffron House")])
  expect alerts(tab) == [
    "Casa Lucia's $37.50 under “Olive harvest lock” becomes $41.00 on Mar 10, 2027, which breaks a promise on Olive oil, 3 L. 1 other customer is hit.",
  ]
  expect not tab.is_disabled("Import this file")
  preview(tab, "Customers", ["Customer,Group", "Newcomer,", "Lakeview Inn,Restaurants"])
  expect figures(tab) == ["1", "1", "0", "0"] and alerts(tab).is_empty()
}

test "each new amount that would fall gets a warning" {
  tab = after_increase("Import", cost_rise: "10")
  preview(tab, "Products", [
    "Product,List price,Cost",
    `"Butter, 10 lb",55,39`,
    `"Cane sugar, 50 lb",39.90,28.61`,
  ])
  expect alerts(tab) == ["3 new amounts would later fall."]
  expect rows(tab, having: "fall") == [
    "Butter, 10 lb This list price would fall to $49.88 on Apr 1, 2027, as already planned.",
    "Butter, 10 lb This cost would fall to $38.50 on Apr 1, 2027, as already planned.",
    "Cane sugar, 50 lb This cost would fall to $28.60 on Apr 1, 2027, as already planned.",
  ]
  expect not tab.is_disabled("Import this file")
}

fn downloaded(tab: BrowserTab, kind: Str) -> Text {
  tab.click("Import")
  tab.type("Kind of file", kind)
  tab.click("Download the book's {kind.lower_ascii()}")
  (tab.downloads().last() else panic("there's a download")).text()
}

test "downloads come back unchanged, and an edit to one counts as made by hand" {
  set_time_limit(2m)
  tab = after_increase("Import")
  for (kind, count) in [("Products", "16"), ("Customers", "12"), ("Agreements", "26")] {
    choose(tab, kind, downloaded(tab, kind))
    expect figures(tab) == ["0", "0", count, "0"] and alerts(tab) == ["This file changes nothing."]
  }

  choose(tab, "Products", downloaded(tab, "Products").replace("47.50", "55"))
  expect figures(tab) == ["0", "1", "15", "0"]
  expect rows(tab) == [
    "Butter, 10 lb This list price would fall to $49.88 on Apr 1, 2027, as already planned.",
    "Butter, 10 lb List price $47.50 $55.00",
  ]
  for target in ["Import this file", "Increase", "Withdraw"] { tab.click(target) }

  expect question(tab)[1]
    .ends_with("were. But “Butter, 10 lb” has been changed by hand since, and stays as it is.")
}

test "products are downloaded with their amounts on the As of day" {
  tab = after_increase("Import", cost_rise: "10")
  show_day(tab, "2027-04-01")
  expect downloaded(tab, "Products").lines().has(`"Butter, 10 lb",Dairy,49.88,38.50`)
  expect tab.downloads()[0].name == "products-2027-04-01.csv"
}

test "an empty book gives just the headings" {
  tab = with_empty_book()
  expect ["Products", "Customers", "Agreements"].map(
    kind => Text(unicode.trim(downloaded(tab, kind)))
  ) == ["Product,Category,List price,Cost", "Customer,Group", ten_headings]
}

// No two of the first 1,000 clash. Many are for everyone, which is the most work for the warnings.
fn large_deal(at: Int) -> Text {
  (customer, group, product) = ("Customer {at % 200}", "Group {at % 10}", "Product {at % 500}")
  (scope, amount) = match at {
    0..=199 => ("Discount,,{group},,Category {at / 10},1/1/2027,", 4)
    200..=299 => ("Discount,{customer},,,,1/1/2027,", 6)
    300..=499 => ("Discount,,,{product},,1/1/2027,", 3)
    500..=599 => ("Promise,,,{product},,1/1/2027,{at % 9 + 4}/28/2027", 28)
    600..=699 => ("Promise,,{group},{product},,1/1/2027,{at % 9 + 4}/15/2027", 27)
    else => ("Net price,{customer},,{product},,1/1/2027,", 26)
  }

  "Deal {at},{scope},1,{amount}\nDeal {at},{scope},{at % 7 + 10},{amount - 1}"
}

test "files of 500 products, 200 customers and 1,000 deals are imported, and then all changed" {
  set_time_limit(5m)
  tab = with_empty_book()
  products = List.filled_by(500, at => "Product {at},Category {at % 20},30,18")
  customers = List.filled_by(200, at => "Customer {at},Group {at % 10}")
  for (kind, headings, lines) in [
    ("Products", "Product,Category,List price,Cost", products),
    ("Customers", "Customer,Group", customers),
    ("Agreements", ten_headings, List.filled_by(1000, large_deal)),
  ] {
    preview(tab, kind, [Text(headings)] + lines)
    expect figures(tab) == ["{lines.size}", "0", "0", "0"] and alerts(tab).is_empty()
    tab.click("Import this file")
    expect tab.is_visible("Choose a file to see what it would change.")
  }

  // At $21.50, only the 300 net prices' breaks, of $25, are under the floor.
  preview(tab, "Products", [Text("Product,Cost")] + List.filled_by(500, at => "Product {at},21.50"))
  expect alerts(tab) == ["300 prices would turn thin on Mar 1, 2027."]
  preview(tab, "Products", [Text("Product,Cost")] + List.filled_by(500, at => "Product {at},29"))
  expect rows(tab)[0] == "Customer 0 Product 0 $28.00 -3.58%"
  tab.click("Import this file")

  preview(
    tab,
    "Customers",
    [Text("Customer,Group")] + List.filled_by(200, at => "Customer {at},Group {(at + 1) % 10}"),
  )
  expect alerts(tab)[0].ends_with("199 other customers are hit.")
}

test "a name keeps its own apostrophe, in all three files" {
  set_time_limit(2m)
  tab = open_tab("/")
  add_product(tab, "'24 Rioja", "Wine", list: "100", cost: "60")
  preview(tab, "Products", ["Product,Category,List price,Cost", "'24 Rioja,Wine,110,70"])
  expect figures(tab) == ["0", "1", "0", "0"]
  for target in ["Import this file", "Price list"] { tab.click(target) }

  expect rows(tab).size == 17
  expect rows(tab, having: "Rioja") == ["'24 Rioja Wine $110.00 $70.00 36.36%"]

  preview(tab, "Agreements", [ten_headings, "Lock,Promise,,,'24 Rioja,,3/1/2027,6/30/2027,,90"])
  tab.click("Import this file")
  preview(tab, "Customers", ["Customer,Group", "'90s Diner,Cafés"])
  tab.click("Import this file")
  expect price(tab, "'90s Diner", "Rioja")
    .starts_with("'24 Rioja Wine Lock through Jun 30, 2027 $110.00 $90.00")
}

test "names that differ by an apostrophe all come back from a download unchanged" {
  set_time_limit(2m)
  tab = open_tab("/")
  for name in ["'24 Rioja", "24 Rioja", "90s", "00' flour", "007", "'007", "=1+1"] {
    add_product(tab, name, "Wine")
  }

  choose(tab, "Products", downloaded(tab, "Products"))
  expect figures(tab) == ["0", "0", "23", "0"]
}
