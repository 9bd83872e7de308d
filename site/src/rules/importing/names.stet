// Matches the names in a file, whatever their case or outer spaces.
import unicode
import ./faults { Fault }
import ./sheet { Column, Row }

// The positions of the names in one of the book's lists.
pub type Names { column: Column, positions: Map<Text, List<Size>> = Map() }

pub fn Names.new(column: Column, names: [Text]) -> Names {
  var known = Names { column }
  for at, name in names { known.add(name, at) }

  known
}

pub fn Names.add(edit self, name: Str, at: Size) {
  @positions.get_or_insert(unicode.name_key(name), []).push(at)
}

// No editor lets two things share a name, but a backup that was edited by hand can.
pub fn Names.find(self, name: Str) -> Size? {
  [at] = try @positions.get(unicode.name_key(name)) else fail Fault.ambiguous(@column, name)
  at
}

pub fn Names.position(self, name: Str) -> Size {
  @find(name) else fail Fault.unknown(@column, name)
}

// The name of the product or customer that a row is about, which no earlier row may have had.
pub fn first_mention(row: Row, column: Column, edit first_rows: Map<Text, Int>) -> Text {
  name = row.cells.get(column) else fail Fault.blank(column)
  first = first_rows.get_or_insert(unicode.name_key(name), row.number)
  if first != row.number { fail Fault.repeated(column, first) }
  name
}
