// The three kinds of CSV file, and their rows as a spreadsheet numbers them.
import csv
import unicode
import ./cells { Misread }
import ./download
import ./faults { BadRow, Fault }

pub table Column | heading: Str {
  agreement      | "Agreement"
  kind           | "Kind"
  customer       | "Customer"
  group          | "Group"
  product        | "Product"
  category       | "Category"
  first_day      | "First day"
  last_day       | "Last day"
  quantity       | "Quantity"
  amount         | "Amount"
  list           | "List price"
  cost           | "Cost"
}

pub fn Column.holds_names(self) -> Bool {
  self is :agreement | :customer | :group | :product | :category
}

pub table FileKind | label: Str   | columns: List<Column> {
  products         | "Products"   | [:product, :category, :list, :cost]
  customers        | "Customers"  | [:customer, :group]
  agreements       | "Agreements" | [:agreement, :kind, :customer, :group, :product, :category, :first_day, :last_day, :quantity, :amount]
}

fn FileKind.needs(self, column: Column) -> Bool { self != :products or column == :product }

// It has only the cells that aren't blank, without their outer spaces.
pub data Row { number: Int, cells: Map<Column, Text> }

// It's none if the cell is blank.
pub fn Row.value<T: Owned>(self, column: Column, parse: fn(Str) -> T fails Misread) -> T? {
  text = try @cells.get(column)
  parse(text) catch why { fail Fault.misread(column, text, why) }
}

// `ignored` has the headings of the other columns, by position. One that holds nothing is left out.
pub data Sheet {
  rows: List<Row> = [],
  bad_rows: List<BadRow> = [],
  ignored: Map<Int, Text> = Map(),
}

pub type Unreadable = not_utf8 | bad_headings | missing(List<Column>) | repeated(Column)

pub fn read(bytes: [u8], kind: FileKind) -> Sheet {
  text = bytes.utf8() else fail Unreadable.not_utf8

  // Without its byte order mark, UTF-16 can pass for UTF-8 that has a zero beside each letter.
  if text.cut('\n').0.has(0) { fail Unreadable.not_utf8 }

  strict = csv.repair(text, ',', csv.Leniency { quotes: :allow_bare, trim_around_quotes: true })
  var reader = csv.reader(strict, ',')
  _ = reader.next() catch _ { fail Unreadable.bad_headings }
  headings = reader.row.map(cleaned)
  places = places_of(kind, headings)

  var sheet = Sheet {}, used = headings.map(heading => not heading.is_empty())
  loop {
    has_row = reader.next() catch _ {
      sheet.bad_rows.push(BadRow { number: reader.row_number, fault: :not_csv })
      false
    }

    if not has_row { break }
    texts = reader.row.map(cleaned)

    // An unquoted $1,250.00 would otherwise be a list price of $1 and a cost of $250.
    if texts.find_last_where(cell => not cell.is_empty()) is some(last) and last >= headings.size {
      sheet.bad_rows.push(BadRow { number: reader.row_number, fault: :too_wide })
      continue
    }

    var row = Row { number: reader.row_number, cells: Map() }
    for at, cell in texts {
      if cell.is_empty() { continue }
      used[at] = true
      column = places.get(at) else continue
      row.cells[column] = if column.holds_names() { cleaned_name(reader.row[at]) } else { cell }
    }

    if not row.cells.is_empty() { sheet.rows.push(row) }
  }

  for at, heading in headings {
    if used[at] and not places.has(at) { sheet.ignored[at] = heading }
  }

  sheet
}

// A ' before a cell keeps a spreadsheet from running it, or turning it into a number.
fn cleaned(cell: Text) -> Text { unicode.trim(csv.unescape_formula(cell)) }

// Only a name can have a ' of its own.
fn cleaned_name(cell: Text) -> Text { unicode.trim(download.name_in(unicode.trim(cell))) }

fn places_of(kind: FileKind, headings: [Text]) -> Map<Int, Column> {
  keys = headings.map(heading => unicode.name_key(heading))
  var places = Map<Int, Column>(), missing = List<Column>()
  for column in kind.columns {
    key = unicode.name_key(column.heading)
    if keys.count(other => other == key) > 1 { fail Unreadable.repeated(column) }
    if keys.find(key) is some(at) {
      places[at] = column
    } else if kind.needs(column) {
      missing.push(column)
    }
  }

  if not missing.is_empty() { fail Unreadable.missing(missing) }
  places
}
