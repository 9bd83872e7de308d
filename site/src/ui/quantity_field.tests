import test_tabs { BrowserTab, css, open_tab }

with test_tabs

fn messages(tab: BrowserTab) -> List<Text> { tab.texts(css(".quantity [role=alert]")) }

test "each quantity field either gives the prices of what's in it, or says that it doesn't" {
  set_time_limit(2m)
  tab = open_tab("/customers/21")
  (field, total) = each(("Quantity", "tbody"), ("Quantity to explain", ".answer"))
  if field != "Quantity" { tab.click("Cane sugar, 50 lb") }
  for (good, bill) in [("7", "$266.00"), ("1", "$38.00"), ("1,000,000", "$38,000,000.00")] {
    for bad in ["0", "2.5", "1000001", "-3", "", "99999999999999999999"] {
      tab.type(field, good.replace(",", ""))
      expect messages(tab).is_empty() and tab.has_text(css(total), bill)
      tab.press("enter")
      tab.type(field, bad)
      expect messages(tab)
        == ["Enter a whole number from 1 to 1,000,000. These prices are for {good}."]
      expect tab.has_text(css(total), bill) and tab.value(field) == bad and tab.is_focused(field)
    }
  }
}

test "picking a break replaces a bad quantity, even if it's the last good one" {
  tab = open_tab("/customers/21")
  tab.click("Bread flour, 50 lb")
  tab.type("Quantity to explain", "0")
  expect messages(tab).size == 1
  tab.click("1+ at $26.00")
  expect messages(tab).is_empty() and tab.value("Quantity to explain") == "1"
}
