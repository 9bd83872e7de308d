import unicode
import ../catalog { CustomerId }
import ../fixtures { Few, Sketch, book_with, cafes, deal, saved, sketched }
import ./files { counts }
import ./plan { Plan }
import ../money

test "each break has a row, with its amount as a plain number" {
  book = book_with(saved([deal(:discount, [(1, 4), (1000, 7.50)], buyers: :group(cafes), last: 9)]))
  expect file_of(book, :agreements, 0).lines()[1..] == [
    "Discount,Discount,,Cafés,Tea,,1970-01-01,1970-01-10,1,4.00",
    "Discount,Discount,,Cafés,Tea,,1970-01-01,1970-01-10,1000,7.50",
  ]
  expect file_of(book, :customers, 0) == "\u{feff}Customer,Group\r\nAnn,Cafés\r\nBob,\r\n"
}

test "a deleted customer's agreement isn't written as everyone's" {
  book = book_with(saved([deal(:net, [(1, 4)], buyers: :customer(CustomerId(0)))]))
  expect file_of(book, :agreements, 0).lines().size == 1
}

fn expect_round_trips(book: Book, day: Day) {
  sizes = [book.products.size, book.customers.size, book.agreements.by_id.size]
  for kind in FileKind.all {
    it = Plan(book, kind, file_of(book, kind, day), day)
    expect it.bad_rows == [] and it.ignored.is_empty()
    expect counts(it) == (0, 0, sizes[Int(kind)]) and it.after == book
  }
}

test "any book's files change nothing when they're brought back" (
  sketches: List<Sketch>,
  plans: List<(Few, money.Price)>,
  day: Few,
) {
  var book = book_with(sketched(sketches))
  for (from, price) in plans {
    book.products[0].list.changes[from] = price
    book.products[1].cost.changes[from] = book.products[1].cost.opening
  }

  expect_round_trips(book, day)
}

// A book with just one of everything, since no editor lets two customers or products share a name.
fn all_named(name: Text) -> Book {
  deals = [
    deal(:discount, [(1, 4)], buyers: :group(cafes), goods: :category(name)),
    deal(:net, [(1, 4)], buyers: :customer(fixtures.ann.id)),
  ]
  var book = book_with(saved(deals.map(one => Agreement { ..one, name })))
  book.customers.truncate(1)
  book.products.truncate(1)
  (book.groups[0].name, book.customers[0].name) = (name, name)
  (book.products[0].name, book.products[0].category) = (name, name)
  book
}

test "a name that a spreadsheet would run or convert is marked, and comes back without the mark" {
  expect file_of(all_named("=1+1"), :customers, 0).contains("'=1+1")
  expect file_of(all_named("007"), :customers, 0).contains("'007")
  expect_round_trips(
    all_named(
      each("=1+1", "007", "'007", "'=a", "'tis", "-5 off", "a,@b", "5\" x", "a\rb", "a\nb", "TRUE")
    ),
    0,
  )
}

const awkward: List<Text> = ["'", "\"", ",", "=", " ", "\n", "0"]

test "any name comes back from a download unchanged" (text: Text, signs: List<Few>) {
  for typed in [copy text, signs.map(sign => copy awkward[sign]).join("")] {
    if unicode.trim(typed) != "" { expect_round_trips(all_named(unicode.trim(typed)), 0) }
  }
}

const pieces: List<Text> = ["'", "24", "007", " Rioja", "=", ",", "s"]

// What an import takes each of a row's names to be, in a file that was written by hand.
fn names_read(written: Text) -> List<Text> {
  var found = List<Text>()
  for kind in FileKind.all {
    var file = csv.Writer.for_programs(',')
    file.write_row(kind.columns.map(column => Text(column.heading)))
    file.write_row(kind.columns.map(_ => copy written))
    cells = sheet.read(file.take_text(), kind).rows[0].cells
    for column in [Column.agreement, :customer, :group, :product, :category] {
      if cells.get(column) is some(name) { found.push(name) }
    }
  }

  found
}

test "a name is read as it's written, unless that's just how a download writes another" (
  parts: List<Few>,
) {
  written = unicode.trim("'" + parts.map(part => copy pieces[part]).join(""))
  for name in names_read(written) {
    downloaded = csv.rows(file_of(all_named(name), :customers, 0), ',')[1][0]
    expect name == written or downloaded == written
  }
}
