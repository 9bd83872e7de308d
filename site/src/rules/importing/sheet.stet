// The three kinds of CSV file, and their rows as a spreadsheet numbers them.
import csv
import unicode
import ./apostrophes { name_in, plain_text }
import ./cells { Misread }
import ./faults { BadRow, Fault }

pub table Column | heading: Str {
  agreement      | "Agreement"
  kind           | "Kind"
  customer       | "Customer"
  group          | "Group"
  product        | "Product"
  category       | "Category"
  first_day      | "First day"
  last_day       | "Last day"
  quantity       | "Quantity"
  amount         | "Amount"
  list           | "List price"
  cost           | "Cost"
}

pub fn Column.holds_names(self) -> Bool {
  self is :agreement | :customer | :group | :product | :category
}

pub table FileKind | label: Str   | columns: List<Column> {
  products         | "Products"   | [:product, :category, :list, :cost]
  customers        | "Customers"  | [:customer, :group]
  agreements       | "Agreements" | [:agreement, :kind, :customer, :group, :product, :category, :first_day, :last_day, :quantity, :amount]
}

fn FileKind.needs(self, column: Column) -> Bool { self != :products or column == :product }

// It has only the cells that aren't blank, without their outer spaces.
pub data Row { number: Int, cells: Map<Column, Text> }

// It's none if the cell is blank.
pub fn Row.value<T: Owned>(self, column: Column, parse: fn(Str) -> T fails Misread) -> T? {
  text = try @cells.get(column)
  parse(text) catch why { fail Fault.misread(column, text, why) }
}

// `ignored` has the headings of the other columns, by position. One that holds nothing is left out.
pub data Sheet {
  rows: List<Row> = [],
  bad_rows: List<BadRow> = [],
  ignored: Map<Int, Text> = Map(),
}

pub type Unreadable = not_utf8 | bad_headings | missing(List<Column>) | repeated(Column)

pub fn read(bytes: [u8], kind: FileKind) -> Sheet {
  text = strict_csv(bytes)
  var reader = csv.reader(text, ',')
  _ = reader.next() catch _ { fail Unreadable.bad_headings }
  var headings = Headings(kind, reader.row), sheet = Sheet {}
  loop {
    has_row = reader.next() catch _ {
      sheet.bad_rows.push(BadRow { number: reader.row_number, fault: :not_csv })
      false
    }

    if not has_row { break }
    cells = headings.cells_in(reader.row) catch fault {
      sheet.bad_rows.push(BadRow { number: reader.row_number, fault })
      continue
    }

    if not cells.is_empty() { sheet.rows.push(Row { number: reader.row_number, cells }) }
  }

  sheet.ignored = headings.ignored()
  sheet
}

// The file's text, with the stray quotes that people type put right.
fn strict_csv(bytes: [u8]) -> Text {
  text = bytes.utf8() else fail Unreadable.not_utf8

  // Without its byte order mark, UTF-16 can pass for UTF-8 that has a zero beside each letter.
  if text.cut('\n').0.has(0) { fail Unreadable.not_utf8 }

  csv.repair(text, ',', csv.Leniency { quotes: :allow_bare, trim_around_quotes: true })
}

// Row 1. Each field goes by position, and a column is used once it has a heading or a cell.
data Headings { texts: List<Text>, places: Map<Int, Column>, is_used: List<Bool> }

fn Headings.new(kind: FileKind, row: [Text]) -> Headings {
  texts = row.map(cell => plain_text(cell))
  Headings {
    texts,
    places: places_of(kind, texts),
    is_used: texts.map(text => not text.is_empty()),
  }
}

fn Headings.cells_in(edit self, row: [Text]) -> Map<Column, Text> {
  texts = row.map(cell => plain_text(cell))

  // An unquoted $1,250.00 would otherwise be a list price of $1 and a cost of $250.
  if texts.find_last_where(text => not text.is_empty()) is some(last) and last >= @texts.size {
    fail Fault.too_wide
  }

  var cells = Map<Column, Text>()
  for at, text in texts {
    if text.is_empty() { continue }
    @is_used[at] = true
    column = @places.get(at) else continue
    cells[column] = if column.holds_names() { name_in(row[at]) } else { text }
  }

  cells
}

fn Headings.ignored(self) -> Map<Int, Text> {
  var found = Map<Int, Text>()
  for at, text in @texts {
    if @is_used[at] and not @places.has(at) { found[at] = text }
  }

  found
}

fn places_of(kind: FileKind, headings: [Text]) -> Map<Int, Column> {
  keys = headings.map(heading => unicode.name_key(heading))
  var places = Map<Int, Column>(), missing = List<Column>()
  for column in kind.columns {
    key = unicode.name_key(column.heading)
    if keys.count(other => other == key) > 1 { fail Unreadable.repeated(column) }
    if keys.find(key) is some(at) {
      places[at] = column
    } else if kind.needs(column) {
      missing.push(column)
    }
  }

  if not missing.is_empty() { fail Unreadable.missing(missing) }
  places
}
