import random
import test_tabs { BrowserTab, css, open_tab, wait }
import ./rules/backup
import ./ui/pages {
  add_group, alerts, pick, rename, rows, share_book, show_day, write_discount, write_oil_promise,
}

with test_tabs

test "renaming a promise doesn't take back the extension that another tab gave it" {
  (tab, other) = (open_tab("/agreements"), open_tab("/agreements"))
  tab.click("Alder espresso contract")
  other.click("Alder espresso contract")
  other.type("Promised through", "2028-12-31")
  other.click("Save")
  tab.type("Name", "Alder beans")
  tab.click("Save")
  expect rows(other, having: "$49.50")[0].ends_with("to Dec 31, 2028")
  expect alerts(tab) == ["This has changed since you opened it. Cancel, and open it again."]

  tab.click("Cancel")
  tab.click("Alder espresso contract")
  tab.type("Name", "Alder beans")
  tab.click("Save")
  expect rows(other, having: "Alder beans")[0].ends_with("to Dec 31, 2028")
}

// `opener` opens the editor, in which the other tab puts `entry` in `field`.
table Editor | address: Str    | opener: Str         | field: Str           | entry: Str {
  agreement  | "/agreements"   | "Café terms"        | "Percent off, row 1" | "3"
  customer   | "/customers/21" | "Edit customer"     | "Group"              | "Hotels"
  group      | "/"             | "Edit Hotels"       | "Name"               | "Inns"
  product    | "/products"     | "Cane sugar, 50 lb" | "Product category"   | "Pantry"
  list_price | "/products"     | "Cane sugar, 50 lb" | "New list price"     | "40"
}

test "no editor saves over a change that was made after it opened" {
  set_time_limit(3m)
  editor = Editor.all[each(0..Editor.all.size)]
  (tab, other) = (open_tab(editor.address), open_tab(editor.address, browser: "other"))
  tab.click(editor.opener)
  tab.type("Name", "Renamed")
  other.click(editor.opener)
  other.type(editor.field, editor.entry)
  other.click("Save")
  saved = share_book(tab, other, each(true, false))
  tab.click("Save")
  expect tab.stored(:unsent, "book") == saved
  expect alerts(tab) == ["This has changed since you opened it. Cancel, and open it again."]
}

test "an agreement isn't deleted if it has changed since its editor opened" {
  (tab, other) = (open_tab("/agreements"), open_tab("/agreements", browser: "other"))
  tab.click("Juniper opening offer")
  other.click("Juniper opening offer")
  other.type("Promised through", "2028-12-31")
  other.click("Save")
  saved = share_book(tab, other, each(true, false))
  tab.click("Delete")
  expect tab.stored(:unsent, "book") == saved
  expect alerts(tab) == [
    "From today on, this would never apply. It has ended.",
    "This has changed since you opened it. Cancel, and open it again.",
  ]
}

test "no deletion takes an agreement that was made after it asked" {
  set_time_limit(3m)
  (address, opener, buyers) = each(
    ("/customers/22", "Edit customer", "hospital"),
    ("/", "Edit Hotels", "hotels"),
    ("/products", "Butter, 10 lb", "hospital"),
  )

  (tab, other) = (open_tab(address), open_tab("/agreements", browser: "other"))
  tab.click(opener)
  tab.click("Delete")
  write_discount(other, buyers, "butter")
  other.click("Save")
  saved = share_book(tab, other, each(true, false))
  tab.click("Delete all")
  expect tab.stored(:unsent, "book") == saved
  expect tab.is_visible("The book changed in another tab, so nothing was deleted.")
}

test "no editor breaks a promise that it hadn't heard of, without warning first" {
  (tab, other) = (open_tab("/agreements"), open_tab("/increase", browser: "other"))
  pick(other, "Margin floor, in %", "16")
  tab.click("Olive harvest lock")
  tab.click("Delete")
  tab.visit("/customers/19")
  if each(true, false) {
    write_oil_promise(tab, "41")
  } else {
    tab.click("Edit customer")
    tab.type("Group", "No group")
  }

  saved = share_book(tab, other, false)
  expect alerts(tab).is_empty()
  tab.click("Save")
  expect tab.stored(:unsent, "book") == saved and alerts(tab)[0].contains("“Olive harvest lock”")
  tab.click("Save")
  expect tab.stored(:unsent, "book") != saved
}

const lost_notice = "Another tab saved the book, so this tab's unsaved changes are gone."

fn categories(tab: BrowserTab) -> List<Text> {
  tab.click("Price list")
  names: List<Text> = ["Beverages", "Chilled", "Dairy", "Drinks", "Larder", "Pantry"]
  names.filter(name => rows(tab, having: " {name} $").size == 4)
}

fn with_unsaved_rename() -> BrowserTab {
  tab = open_tab("/")
  tab.set_storage_full(true)
  rename(tab, "Dairy", "Chilled")
  tab.set_storage_full(false)
  tab
}

test "a tab whose save failed takes up another tab's book, and says what's gone" {
  set_time_limit(2m)
  (tab, other) = (with_unsaved_rename(), open_tab("/"))
  rename(other, "Pantry", "Larder")
  wait(10m)
  expect categories(tab) == ["Beverages", "Dairy", "Larder"]
  expect tab.is_visible(lost_notice) and tab.is_disabled("Undo") and tab.is_disabled("Redo")

  rename(tab, "Beverages", "Drinks")
  for one in [tab, other] {
    one.reload()
    expect categories(one) == ["Dairy", "Drinks", "Larder"]
  }
}

test "a tab whose save failed applies no increase if another tab saves during the question" {
  set_time_limit(2m)
  (tab, other) = (with_unsaved_rename(), open_tab("/"))
  tab.click("Increase")
  tab.click("Apply increase")
  rename(other, "Pantry", "Larder")
  tab.click("Apply")
  expect tab.is_visible("The book changed in another tab. Check the preview again.")
  expect tab.is_visible(lost_notice)

  tab.reload()
  tab.click("Price list")
  show_day(tab, "2027-04-01")
  expect rows(tab, having: "Butter")[0].contains("Dairy $47.50")
  expect rows(tab, having: "Olive oil")[0].contains("Larder $42.00")
}

test "until another tab saves, a change that couldn't be stored is saved with the next one" {
  set_time_limit(2m)
  tab = with_unsaved_rename()
  rename(tab, "Beverages", "Drinks")
  expect not tab.is_visible(lost_notice)
  tab.reload()
  expect categories(tab) == ["Chilled", "Drinks", "Pantry"]
}

fn stored_groups(tab: BrowserTab) -> List<Text> {
  text = tab.stored(:unsent, "book") else panic("a book has been saved")
  (backup.from_text(text) else panic("it can be read")).groups.map(group => copy group.name)
}

test "whichever saves fail, no tab saves over a change of another's" {
  set_time_limit(5m)
  var rng = random.new(each(1, 2, 3, 4))
  tabs = [open_tab("/"), open_tab("/", browser: "other")]
  add_group(tabs[0], "First")
  share_book(tabs[1], tabs[0], true)

  // The groups that each tab has added since the other last saved, which only it may take back.
  var own: List<List<Text>> = [["First"], []]
  for step in 0..24 {
    at = rng.below(2)
    (tab, before) = (tabs[at], stored_groups(tabs[at]))
    tab.set_storage_full(rng.below(3) == 0)
    button = ["Undo", "Redo", "New group", "New group"][rng.below(4)]
    if button == "New group" {
      own[at].push("Group {step}")
      add_group(tab, "Group {step}")
    } else if not tab.is_disabled(button) {
      tab.click(button)
    }

    after = stored_groups(tab)
    expect after.filter(name => not own[at].has(name))
      == before.filter(name => not own[at].has(name))
    if after != before {
      own[1 - at].clear()
      share_book(tabs[1 - at], tab, rng.below(2) == 0)
    }
  }
}

test "a tab that has taken up another's book goes on following it, with nothing left to lose" {
  set_time_limit(2m)
  (tab, other) = (with_unsaved_rename(), open_tab("/"))
  rename(other, "Pantry", "Larder")
  other.click("Undo")
  expect categories(tab) == ["Beverages", "Dairy", "Pantry"]
  expect tab.count(css("[data-kind=warning]"), showing: lost_notice) == 1
  tab.reload()
  expect tab.browser_messages().is_empty()
}

test "a tab that has taken up another's book can save the very book that it lost, or the one before" {
  set_time_limit(2m)
  (tab, other) = (open_tab("/"), open_tab("/"))
  rename(tab, "Beverages", "Drinks")
  tab.set_storage_full(true)
  rename(tab, "Dairy", "Chilled")
  tab.set_storage_full(false)
  rename(other, "Dairy", "Larder")
  name = each("Chilled", "Dairy")
  rename(tab, "Larder", name)
  expect categories(other) == [name, "Drinks", "Pantry"]
}

test "a tab reports each failed save and its loss, even after it has taken up another's book" {
  set_time_limit(2m)
  (tab, other) = (open_tab("/"), open_tab("/"))
  for name in ["Roasters", "Bakers"] {
    tab.set_storage_full(true)
    add_group(tab, "Unsaved")
    expect tab.is_visible("Your changes couldn't be saved on this device.")
    tab.click("Dismiss")
    tab.set_storage_full(false)
    add_group(other, name)
    expect tab.is_visible(lost_notice) and tab.is_visible("Edit {name}")
    tab.click("Dismiss")
  }
}

test "a pick on the Increase screen goes back when the rename that it followed is lost" {
  set_time_limit(2m)
  (tab, other) = (open_tab("/increase"), open_tab("/"))
  pick(tab, "On", "Dairy")
  pick(tab, "On", "Beverages")
  rename(tab, "Beverages", "Drinks")
  tab.set_storage_full(true)
  rename(tab, "Dairy", "Chilled")
  tab.set_storage_full(false)
  rename(other, "Pantry", "Larder")
  tab.click("Increase")
  expect tab.texts(css(".chip")) == ["Dairy ×", "Drinks ×"]
}

test "a tab whose save failed sets aside what another saved, if it can't read that" {
  set_time_limit(2m)
  tab = with_unsaved_rename()
  tab.store(:unsent, "book", "damaged")
  expect tab.is_visible(lost_notice) and tab.has_text(css(".banner"), "couldn't be read")
  rename(tab, "Beverages", "Drinks")
  expect tab.stored(:unsent, "book.unread") == "damaged"
}
