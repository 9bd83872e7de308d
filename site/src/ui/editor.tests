import test_tabs { open_tab }
import ./pages { add_group }

with test_tabs

test "Back doesn't throw away a half-written product without asking" {
  tab = open_tab("/")
  tab.click("Price list")
  tab.click("New product")
  tab.type("Name", "Cocoa")
  tab.back()  // A test's tab says no when it's asked.
  expect tab.address() == "/products"
  expect tab.value("Name") == "Cocoa"
}

test "each editor asks before a reload, just while something in it has been changed" {
  set_time_limit(3m)
  (address, opener) = each(
    ("/agreements", "New agreement"),
    ("/", "New customer"),
    ("/", "New group"),
    ("/products", "New product"),
    ("/views", "Save this view"),
  )

  tab = open_tab(address)
  tab.click(opener)
  tab.reload()
  tab.click(opener)
  tab.type("Name", "Canceled")
  tab.click("Cancel")
  tab.reload()
  expect tab.browser_messages().is_empty()

  tab.click(opener)
  tab.type("Name", "Half written")
  tab.reload()
  expect tab.browser_messages() == ["Leave site?"]
}

test "the page asks before a reload if a change couldn't be stored" {
  tab = open_tab("/")
  tab.set_storage_full(true)
  add_group(tab, "Roasters")
  tab.click("Price list")
  expect tab.address() == "/products"
  tab.reload()
  expect tab.browser_messages() == ["Leave site?"]
}
