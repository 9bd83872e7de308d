// Writes the book as the files that an import reads.
import csv
import time { Date }
import ../agreement { Agreement }
import ../book { Book }
import ../catalog { Customer, Product }
import ../days { Day }
import ./apostrophes
import ./sheet { Column, FileKind }

type Cells = Map<Column, Text>

// Products have their amounts on `day`.
pub fn file_of(book: Book, kind: FileKind, day: Day) -> Text {
  rows = match kind {
    :products => book.products.map(one => product_row(one, day))
    :customers => book.customers.map(one => customer_row(book, one))
    :agreements => book.agreements.by_id.values().flat_map(one => break_rows(book, one) else [])
  }

  var out = csv.Writer.for_people(',', kind.columns.map(format_of))
  out.write_row(kind.columns.map(column => Text(column.heading)))
  for row in rows {
    out.write_row(kind.columns.map(column => Text(row.get(column) else "")))
  }

  // Excel needs the byte order mark to read it as UTF-8.
  "\u{feff}{out.take_text()}"
}

fn format_of(column: Column) -> csv.ColumnFormat {
  if column.holds_names() { apostrophes.name_format } else { :general }
}

fn product_row(one: Product, day: Day) -> Cells {
  var row: Cells = Map()
  row[:product] = one.name
  row[:category] = one.category
  row[:list] = "{one.list.on(day)}"
  row[:cost] = "{one.cost.on(day)}"
  row
}

fn customer_row(book: Book, one: Customer) -> Cells {
  var row: Cells = Map()
  row[:customer] = one.name
  if one.group is some(id) and book.group(id) is some(group) { row[:group] = group.name }
  row
}

// It's none for an agreement that names something deleted, as one in a restored backup may. That
// never applies, but a blank in its row would offer it to everyone.
fn break_rows(book: Book, one: Agreement) -> List<Cells>? {
  var row: Cells = Map()
  row[:agreement] = one.name
  row[:kind] = one.kind.label
  if one.buyers is :customer(id) { row[:customer] = (try book.customer(id)).name }
  if one.buyers is :group(id) { row[:group] = (try book.group(id)).name }
  if one.goods is :product(id) { row[:product] = (try book.product(id)).name }
  if one.goods is :category(name) { row[:category] = name }
  row[:first_day] = "{Date.from_day_number(one.period.first)}"
  if one.period.last is some(last) { row[:last_day] = "{Date.from_day_number(last)}" }

  var rows = List<Cells>()
  for tier in one.tiers {
    row[:quantity] = "{tier.quantity}"
    row[:amount] = "{tier.amount}"
    rows.push(row)
  }

  rows
}
