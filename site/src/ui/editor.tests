import test_tabs { open_tab }

with test_tabs

test "Back doesn't throw away a half-written product without asking" {
  tab = open_tab("/")
  tab.click("Price list")
  tab.click("New product")
  tab.type("Name", "Cocoa")
  tab.back()  // A test's tab says no when it's asked.
  expect tab.address() == "/products"
  expect tab.value("Name") == "Cocoa"
}
