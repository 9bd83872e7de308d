import test_tabs { css, open_tab }

with test_tabs

test "a promised price is explained, with what it beat and what follows it" {
  tab = open_tab("/")
  tab.click("Espresso beans, 5 lb")
  expect tab.texts(css(".answer strong")) == ["$49.50"]
  expect tab.is_visible(
    "That's promised through Oct 31, 2027, whatever happens to the list price of $58.00."
  )
  expect tab.texts(css(".verdict"))
    == ["Applies", "Outranked, would be $53.36", "Outranked, would be $55.68", "Outranked"]
  expect tab.texts(css(".outlook li")) == ["From Nov 1, 2027 Café coffee program $53.36"]

  tab.press("escape")
  expect tab.count(css("dialog")) == 0
}

test "the explanation follows its quantity" {
  tab = open_tab("/customers/16")
  tab.type("Quantity", "9")
  tab.click("House blend, 5 lb")
  expect tab.is_visible("That's 9% off the list price of $46.00.")
  expect tab.texts(css(".answer dd")) == ["$376.74", "$32.00", "23.55%"]
  expect tab.texts(css(".verdict"))[..2] == ["Needs 10 or more", "Applies"]

  tab.type("Quantity to explain", "10")
  expect tab.texts(css(".answer dd")) == ["$385.00", "$32.00", "16.88%"]
}

test "a list price is explained too" {
  tab = open_tab("/customers/21")
  tab.click("Butter, 10 lb")
  expect tab.texts(css(".ladder li")) == ["List price $47.50 Applies"]
  expect tab.is_visible("Nothing in the book will change this price.")
}
