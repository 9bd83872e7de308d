import test_tabs { css, open_tab }
import ./pages { empty_the_book, question, rows }

with test_tabs

test "a backup brings back a book that was emptied" {
  tab = open_tab("/agreements")
  tab.click("This book")
  tab.click("Download a backup")
  [file] = tab.downloads() else panic("there's one download")
  tab.click("Start an empty book")
  tab.click("Replace")
  expect tab.is_visible("There are no agreements, so everyone pays the list price.")

  tab.reload()
  tab.click("This book")
  tab.add_file(file.name, "application/json", file.text().bytes)
  tab.type(css("input[type=file]"), file.name)
  tab.click("Replace")
  expect rows(tab).size == 22
}

test "going back to the sample asks first, and is undone like any other change" {
  tab = open_tab("/agreements")
  empty_the_book(tab)
  if not tab.is_visible("Go back to the sample") { tab.click("This book") }
  tab.click("Go back to the sample")
  expect question(tab)[0] == "Replace this book with the sample?"
  tab.click("Replace")
  expect rows(tab).size == 22
  tab.click("Undo")
  expect tab.is_visible("There are no agreements, so everyone pays the list price.")
  tab.click("Undo")
  expect rows(tab).size == 22 and tab.is_disabled("Undo")
}

test "a file that isn't a backup changes nothing" {
  tab = open_tab("/agreements")
  tab.click("This book")
  tab.add_file("other.json", "application/json", `{}`.bytes)
  tab.type(css("input[type=file]"), "other.json")
  expect tab.is_visible("That isn't a Pricebook backup, or it breaks the book's rules.")
  expect rows(tab).size == 22
}

test "each screen has something to say about an empty book" {
  tab = open_tab("/")
  empty_the_book(tab)
  expect tab.is_visible("No customers yet")
  tab.visit("/products")
  expect tab.is_visible("There are no products yet.")
  tab.visit("/increase")
  expect tab.is_visible("There are no products to raise.")
  tab.visit("/views")
  expect tab.is_visible("There's nothing like that in the book.")
}

test "a saved book that can't be read isn't silently swapped for the sample" {
  tab = open_tab("/")
  tab.store(:unsent, "book", "damaged")
  expect tab.has_text(css(".banner"), "couldn't be read")
}

test "a saved book that can't be read can be downloaded, to be mended" {
  tab = open_tab("/")
  tab.store(:unsent, "book", "damaged")
  tab.click("This book")
  tab.click("Download the unreadable book")
  expect tab.downloads().map(file => file.text()) == ["damaged"]
}

test "an unreadable book can still be downloaded after whatever is saved in its place" {
  set_time_limit(2m)
  tab = open_tab("/agreements")
  tab.click("This book")
  expect not tab.is_visible("Download the unreadable book")
  tab.store(:unsent, "book", "damaged")
  tab.reload()
  for target in each(
    "Café terms|Delete",
    "Café terms|Delete|Undo",
    "This book|Start an empty book|Replace",
  ).split('|') {
    tab.click(target)
  }

  if each(false, true) { tab.reload() }
  if not tab.is_visible("Download a backup") { tab.click("This book") }
  tab.click("Download the unreadable book")
  expect tab.downloads().map(file => file.text()) == ["damaged"]
}
