import test_tabs { css, open_tab }
import ./pages { add_group, alerts, rows }

with test_tabs

test "a new customer is opened, with their group's prices" {
  tab = open_tab("/")
  tab.click("New customer")
  tab.type("Name", "casa lucia")
  tab.type("Group", "Hotels")
  tab.click("Save")
  expect alerts(tab) == ["That name is already in use."]
  tab.type("Name", "Harbor Hotel")
  tab.click("Save")
  expect tab.texts(css("h1")) == ["Harbor Hotel"] and tab.count(css("dialog")) == 0
  expect rows(tab, having: "Espresso")[0].contains("Hotel terms $58.00 $55.10")
}

test "a customer who moves to a new group loses the old one's terms" {
  tab = open_tab("/")
  add_group(tab, "Roasters")
  tab.click("Edit customer")
  tab.type("Group", "Roasters")
  tab.click("Save")
  expect rows(tab, having: "Butter")[0].contains("List price $47.50 $47.50")
}

test "deleting a customer asks about their agreements, and takes those too" {
  tab = open_tab("/customers/22")
  tab.click("Edit customer")
  tab.click("Delete")
  expect tab.is_visible("This also deletes 3 agreements.")
  tab.click("Delete all")
  expect tab.address() == "/" and tab.count(css("dialog")) == 0
  tab.click("Agreements")
  expect rows(tab).size == 19
}

test "deleting a group keeps its customers" {
  tab = open_tab("/")
  tab.click("Edit Cafés")
  tab.click("Delete")
  tab.click("Delete all")
  expect tab.count(css("aside a")) == 12 and tab.count(css("dialog")) == 0
  expect rows(tab, having: "Butter")[0].contains("List price")
}

test "a customer who's renamed on the first screen stays open" {
  tab = open_tab("/")
  tab.click("Edit customer")
  tab.type("Name", "The Alder")
  tab.click("Save")
  expect tab.texts(css("h1")) == ["The Alder"]
  expect tab.texts(css("aside [aria-current]")) == ["The Alder"]
}

test "a customer's editor keeps what's typed when another tab changes who comes first" {
  (tab, other) = (open_tab(each("/", "/customers/11")), open_tab("/customers/12"))
  tab.click("Edit customer")
  tab.type("Name", "Half written")
  other.click(each("New customer", "Edit customer"))
  other.type("Name", "Abbey Deli")
  other.click("Save")
  expect tab.count(css("dialog")) == 1 and tab.value("Name") == "Half written"
}

test "taking a customer out of a group warns of the promise that they'd lose, and is allowed" {
  tab = open_tab("/customers/19")
  tab.click("Edit customer")
  expect alerts(tab).is_empty()
  tab.type("Group", "No group")
  expect alerts(tab) == [
    "Ember & Oak's $37.50 under “Olive harvest lock” becomes $42.00 on Mar 1, 2027, which breaks a promise on Olive oil, 3 L. No other customer is hit.",
  ]
  tab.click("Save")
  expect rows(tab, having: "Olive")[0].contains("List price $42.00 $42.00")
}
