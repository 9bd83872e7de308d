import test_tabs { BrowserTab, css, in_row, open_tab }
import ./pages {
  after_increase, after_two_increases, alerts, butter_row, pick, price, rows, share_book,
  write_discount, write_oil_promise,
}

with test_tabs

test "a new promise sets the customer's price, and outlasts a reload" {
  tab = open_tab("/")
  tab.click("New agreement")
  tab.type("Name", "Butter lock")
  tab.click("Promise")
  pick(tab, "What it's on", "butter")
  tab.type("Price each, row 1", "44")
  tab.click("Add a quantity break")
  tab.type("From quantity, row 2", "6")
  tab.type("Price each, row 2", "41")
  expect alerts(tab) == ["A promise needs a last day."]
  tab.type("Promised through", "2027-06-30")
  expect alerts(tab) == ["At a cost of $35.00, the margin is under 15%."]
  tab.click("Save")
  tab.reload()
  expect rows(tab, having: "Butter")
    == ["Butter, 10 lb Dairy Butter lock through Jun 30, 2027 $47.50 $44.00 $41.00 from 6 20.45%"]
}

test "an overlap of equal rank is refused until the other agreement has been ended" {
  tab = open_tab("/agreements")
  write_discount(tab, "cafes", "all products")
  tab.click("Save")
  expect alerts(tab)[0].starts_with("This overlaps “Café terms”")
  tab.click("Cancel")
  expect rows(tab).size == 22

  tab.click("Café terms")
  tab.type("Last day, if any", "2027-02-28")
  tab.click("Save")
  write_discount(tab, "cafes", "all products")
  tab.click("Save")
  expect rows(tab, having: "Spring")
    == ["Spring offer Cafés All products 10% off In force From Mar 1, 2027"]
}

test "the editor warns of an agreement that would never apply" {
  tab = open_tab("/agreements")
  write_discount(tab, "hotels", "dairy")
  expect alerts(tab)[0].ends_with("outranked, by “Meridian house account” and “Lakeview loyalty”.")
}

test "a name that's typed but not picked isn't saved as the earlier choice" {
  tab = open_tab("/agreements")
  tab.click("Café terms")
  tab.type("Who it's for", "Nobody")
  tab.click("Save")
  expect alerts(tab) == ["Pick who it's for from the list."]
}

test "a deletion can be undone and redone" {
  tab = open_tab("/agreements")
  tab.click("Café terms")
  tab.click("Delete")
  expect rows(tab).size == 21
  tab.click("Undo")
  expect rows(tab).size == 22 and tab.is_disabled("Undo")
  tab.click("Redo")
  expect rows(tab, having: "Café terms").is_empty()
}

test "an agreement can be changed from a price's explanation" {
  tab = open_tab("/")
  tab.click("Butter, 10 lb")
  tab.click("Edit Café terms")
  tab.type("Percent off, row 1", "10")
  tab.click("Save")
  expect tab.texts(css(".answer strong")) == ["$42.75"]
}

test "two tabs can't save a clash between them, or undo each other's work" {
  (first, second) = (open_tab("/agreements"), open_tab("/agreements"))
  write_discount(first, "juniper", "dairy")
  write_discount(second, "juniper", "dairy")
  first.click("Save")
  second.click("Save")
  expect alerts(second)[0].starts_with("This overlaps “Spring offer”")

  pick(second, "What it's on", "pantry")
  second.click("Save")
  expect rows(first, having: "Spring").size == 2 and first.is_disabled("Undo")
}

test "an agreement isn't saved for a customer who was deleted meanwhile" {
  (tab, other) = (open_tab("/agreements"), open_tab("/customers/21"))
  write_discount(tab, "northside", "dairy")
  other.click("Edit customer")
  other.click("Delete")
  tab.click("Save")
  expect alerts(tab) == ["Pick who it's for from the list."]
}

test "an agreement isn't saved for a customer whose deletion this tab hasn't heard of yet" {
  (tab, other) = (open_tab("/agreements"), open_tab("/customers/21", browser: "phone"))
  write_discount(tab, "northside", "dairy")
  other.click("Edit customer")
  other.click("Delete")
  share_book(tab, other, false)
  tab.click("Save")
  expect alerts(tab) == ["Pick who it's for from the list."]
}

test "a dearer promise that would override another gets a warning, and can be saved" {
  tab = open_tab("/customers/18")
  write_oil_promise(tab, "36")
  expect alerts(tab).is_empty()
  tab.type("Price each, row 1", "41")
  expect alerts(tab) == [
    "Casa Lucia's $37.50 under “Olive harvest lock” becomes $41.00 on Mar 10, 2027, which breaks a promise on Olive oil, 3 L. No other customer is hit.",
  ]
  tab.click("Save")
  expect tab.is_visible("safe through Mar 9, 2027")
}

test "cutting a group's promise short names one customer, and counts the others" {
  tab = open_tab("/agreements")
  tab.click("Olive harvest lock")
  expect alerts(tab).is_empty()
  tab.type("Promised through", "2027-03-20")
  expect alerts(tab) == [
    "Casa Lucia's $37.50 under “Olive harvest lock” becomes $39.48 on Mar 21, 2027, which breaks a promise on Olive oil, 3 L. 2 other customers are hit.",
  ]
}

fn open_butter(tab: BrowserTab, amount: Str = "$38.00") {
  tab.click(in_row(amount, "Blue Door butter handshake"))
}

const butter_follows = "Another net price takes over on Apr 1, 2027: $39.90."

test "the editor gives the net price that follows, and warns if that's lower than what's typed" {
  tab = after_increase("Agreements")
  open_butter(tab)
  expect tab.has_text(css("dialog"), butter_follows)
  tab.type("Price each, row 1", "39.90")
  expect alerts(tab) == ["At a cost of $35.00, the margin is under 15%."]
  tab.type("Price each, row 1", "45")
  expect alerts(tab) == ["This net price would fall to $39.90 on Apr 1, 2027, as already planned."]
  tab.click("Save")
  expect butter_row(tab, "2027-03-31").contains("handshake $47.50 $45.00")
  expect butter_row(tab, "2027-04-01").contains("handshake $49.88 $39.90")
}

test "the editor warns of a net price that would fall only at a break" {
  tab = after_increase("Agreements")
  tab.click(in_row("$36.00, $32.50 from 25", "Alder oat milk price"))
  expect tab.has_text(css("dialog"), "on Apr 1, 2027: $37.80, $34.13 from 25.")
  tab.type("Price each, row 2", "35")
  expect alerts(tab)
    == ["This net price for 25 units would fall to $34.13 on Apr 1, 2027, as already planned."]
}

test "deleting a net price that another follows asks first, and deletes only that one" {
  set_time_limit(2m)
  tab = after_increase("Agreements")
  before = tab.stored(:unsent, "book")
  open_butter(tab)
  tab.click("Delete")
  expect tab.texts(css("dialog.confirm p")) == ["{butter_follows} That one won't be deleted."]
  tab.click(css("dialog.confirm button", text: "Cancel"))
  expect tab.stored(:unsent, "book") == before

  tab.click("Delete")
  tab.click("Delete it")
  expect butter_row(tab, "2027-03-01").contains("Café terms $47.50 $45.60")
  expect butter_row(tab, "2027-04-01").contains("handshake $49.88 $39.90")

  for target in ["Agreements", "Hotel terms", "Delete"] { tab.click(target) }

  expect tab.count(css("dialog")) == 0 and rows(tab, having: "Hotel terms").is_empty()
}

test "the price that follows is given while the form is unfinished, until the last day is changed" {
  tab = after_increase("Agreements")
  open_butter(tab)
  tab.type("Price each, row 1", "45")
  tab.click("Add a quantity break")
  tab.type("Name", "")
  expect tab.has_text(css("dialog"), butter_follows) and alerts(tab)[0].contains("fall to $39.90")
  tab.type("Last day, if any", "2027-03-30")
  expect not tab.has_text(css("dialog"), butter_follows) and alerts(tab).is_empty()
  tab.click("Delete")
  expect tab.has_text(css("dialog.confirm"), butter_follows)
}

test "a net price isn't deleted if another tab changes the book during the question" {
  (tab, other) = (after_increase("Agreements"), open_tab("/agreements"))
  open_butter(tab)
  tab.click("Delete")
  open_butter(other, amount: "$39.90")
  other.click("Delete")
  tab.click("Delete it")
  expect tab.is_visible("The book changed in another tab, so nothing was deleted.")
  expect rows(other, having: "handshake").size == 1
}

test "after two increases each net price gives only the next, and the last is deleted unasked" {
  set_time_limit(2m)
  tab = after_two_increases()
  tab.click("Agreements")
  for (amount, next) in [("$38.00", "Apr 1, 2027: $38.76."), ("$38.76", "Jun 1, 2027: $40.70.")] {
    open_butter(tab, amount: amount)
    expect tab.has_text(css("dialog"), "Another net price takes over on {next}")
    tab.click("Cancel")
  }

  open_butter(tab, amount: "$40.70")
  expect not tab.has_text(css("dialog"), "takes over")
  tab.click("Delete")
  expect tab.count(css("dialog")) == 0
  open_butter(tab, amount: "$38.76")
  expect not tab.has_text(css("dialog"), "takes over")
  tab.click("Cancel")
  expect butter_row(tab, "2027-06-01").contains("Café terms $50.88 $48.84")
}
