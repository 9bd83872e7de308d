import test_tabs { css, in_row, open_tab }
import ./pages { pick, rows, show_day }

with test_tabs

test "deals that never apply are listed with their reasons, until they're dealt with" {
  tab = open_tab("/views")
  expect rows(tab) == [
    "Hotels All products Hotel terms It's always outranked, by “Meridian house account” and “Lakeview loyalty”.",
    "Schools Dairy School milk scheme It has no customers.",
  ]

  tab.click("Schools")
  tab.click("Delete")
  expect rows(tab).size == 1
}

test "each view's badge counts its rows" {
  // Seven customers miss the break on flour, six miss the one on oat milk, and one overpays for
  // honey.
  expect open_tab("/views").texts(css("aside .badge")) == ["2", "7", "1", "14", "4"]
}

test "each view lists as many rows as its badge says" {
  (check, count) = each(("idle", 2), ("cliffs", 7), ("thin", 1), ("overpaying", 14), ("ending", 4))
  expect rows(open_tab("/views?show={check}")).size == count
}

test "a saved search lists all its matches, from every page of a long view" {
  tab = open_tab("/views?show=thin")
  pick(tab, "Margin floor, in %", "100")
  expect rows(tab).size == 25 and rows(tab, having: "Ember").is_empty()
  tab.type("Search", "Ember & Oak")
  tab.click("Save this view")
  pick(tab, "Name", "Ember's")
  tab.visit("/views")
  tab.click("Ember's")

  // Every price is thin: sixteen products, two breaks on flour and one on oat milk.
  expect tab.value("Search") == "Ember & Oak"
  expect tab.texts(css(".row-link")) == List.filled(19, "Ember & Oak")
}

test "a larger order that costs less is listed, and opens at its break" {
  tab = open_tab("/views?show=cliffs")
  expect rows(tab, having: "pallet").size == 5
  expect rows(tab, having: "rice price") == [
    "Saffron House Basmati rice, 20 lb · 30 or more Saffron rice price 29 cost $928.00, but 30 cost $840.00. $88.00",
  ]

  tab.click(in_row("Saffron rice price", "Saffron House"))
  expect tab.value("Quantity to explain") == "30"
}

test "thin margins follow the floor" {
  tab = open_tab("/views?show=thin")
  expect rows(tab)[0].ends_with("$38.00 on a cost of $35.00 leaves 7.89%. $3.00")
  pick(tab, "Margin floor, in %", "17")
  expect tab.texts(css(".row-link"))
    == ["Alder Street Coffee", "Blue Door Bakery", "Grand Meridian", "Riverside Hospital"]
  pick(tab, "Margin floor, in %", "7.89")
  expect tab.is_visible("There's nothing like that in the book.")
}

test "a deal that backfires names the better price" {
  tab = open_tab("/views?show=overpaying")
  expect rows(tab, having: "honey")[0]
    .ends_with("$28.00, and not $26.97 under “Grocer resale terms”. $1.03")
}

test "a promise that's ending names the price that follows" {
  tab = open_tab("/views?show=ending")
  expect rows(tab, having: "Ember")[0]
    .ends_with("$37.50 through Mar 21, 2027, then $39.48 under “Kitchen staples”. $1.98")
  show_day(tab, "2027-03-22")
  expect tab.texts(css(".row-link")) == ["Casa Lucia"]
}

test "a view of one's own keeps its check, its search and its order" {
  tab = open_tab("/views?show=cliffs")
  tab.type("Search", "saffron")
  tab.click("Less by")
  tab.click("Save this view")
  pick(tab, "Name", "Saffron's breaks")
  tab.visit("/views")
  tab.reload()
  tab.click("Saffron's breaks")
  expect tab.texts(css("td strong")) == ["$88.00", "$92.30"]

  tab.click("Save this view")
  pick(tab, "Name", "Saffron's breaks")
  expect tab.is_visible("That name is already in use.")
  tab.click("Cancel")
  tab.click("Delete Saffron's breaks")
  expect tab.count(css(".own-view")) == 0
}
