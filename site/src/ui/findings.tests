import messages
import ../rules/fixtures { Few, Sketch, book_with, sketched }

with Intl = messages.English {}

// A table keys its rows by their ids.
test "no view lists anything twice" (sketches: List<Sketch>, day: Few) {
  found = rows(book_with(sketched(sketches)), day)
  expect Set.of(found.map(row => (row.check, copy row.id))).size == found.size
}
