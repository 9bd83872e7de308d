import test_tabs { css, open_tab }
import ./pages { price, rows, show_day }

with test_tabs

test "a promised price is explained, with what it beat and what follows it" {
  tab = open_tab("/")
  tab.click("Espresso beans, 5 lb")
  expect tab.texts(css(".answer strong")) == ["$49.50"]
  expect tab.is_visible(
    "That's promised through Oct 31, 2027, whatever happens to the list price of $58.00."
  )
  expect tab.texts(css(".verdict"))
    == ["Applies", "Outranked, would be $53.36", "Outranked, would be $55.68", "Outranked"]
  expect tab.texts(css(".outlook li")) == ["From Nov 1, 2027 Café coffee program $53.36"]

  tab.press("escape")
  expect tab.count(css("dialog")) == 0
}

test "the explanation follows its quantity" {
  tab = open_tab("/customers/16")
  tab.type("Quantity", "9")
  tab.click("House blend, 5 lb")
  expect tab.is_visible("That's 9% off the list price of $46.00.")
  expect tab.texts(css(".answer dd")) == ["$376.74", "$32.00", "23.55%"]
  expect tab.texts(css(".verdict"))[..2] == ["Needs 10 or more", "Applies"]

  tab.type("Quantity to explain", "10")
  expect tab.texts(css(".answer dd")) == ["$385.00", "$32.00", "16.88%"]
}

test "an order that no agreement covers is explained by the list price" {
  tab = open_tab("/customers/21")
  tab.click("Butter, 10 lb")
  expect tab.texts(css(".ladder li")) == ["List price $47.50 Applies"]
  expect tab.is_visible("Nothing in the book will change this price.")
}

test "the chart draws the totals, and marks a larger order that costs less" {
  tab = open_tab("/customers/21")
  tab.click("Bread flour, 50 lb")
  expect tab.texts(css(".steps button")) == ["1+ at $26.00", "20+ at $24.70", "50+ at $22.36"]

  // 19 and 20 both cost $494.00, which is no cliff. The chart ends at 75, for $1,677.00.
  expect tab.texts(css("dialog .alert"))
    == ["An order of 50 costs $1,118.00, which is $92.30 less than one of 49."]
  expect tab.attribute(css(".totals"), "points") == "14,138 126,105 132,105 311,53 317,60 472,20"
  expect tab.attribute(css(".drop"), "y1") == "53" and tab.attribute(css(".drop"), "y2") == "60"

  tab.click("50+ at $22.36")
  expect tab.texts(css(".answer strong")) == ["$22.36"]
  expect tab.attribute(css(".here"), "cx") == "317" and tab.attribute(css(".here"), "cy") == "60"
}

test "a promise that has ended is still explained, and is in force as of its last day" {
  set_time_limit(2m)
  tab = open_tab("/")
  expect price(tab, "Juniper Café", "Chai").contains("$24.00 $22.08")
  tab.click("Chai syrup, 1 gal")
  expect tab.texts(css(".ladder li"))[0].starts_with("Juniper opening offer")
  expect tab.texts(css(".verdict"))[0] == "Ended Nov 1, 2026"
  tab.click("Close")
  expect price(tab, "Juniper Café", "Chai", day: "2026-11-01").contains("$24.00 $19.00")

  tab.click("Saved views")
  tab.click(css("aside a", showing: "Promises ending soon"))
  expect rows(tab, having: "Juniper")[0]
    .contains("$19.00 through Nov 1, 2026, then $22.08 under “Café coffee program”.")
  show_day(tab, "2026-11-02")
  expect rows(tab, having: "Juniper").is_empty()
}
