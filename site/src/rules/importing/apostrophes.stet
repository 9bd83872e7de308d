// A download puts a ' before a cell such as =1+1 or 007, so that a spreadsheet won't run it or turn
// it into a number. An import takes that mark off again, but a name may have a ' of its own.
import csv
import unicode

// The format in which a download writes names, which decides those that get the mark.
pub const name_format = csv.ColumnFormat.words

// A heading, an amount, a day or a kind has no ' of its own, so any that could be a mark is one.
pub fn plain_text(cell: Str) -> Text { unicode.trim(csv.unescape_formula(cell)) }

// A name loses its ' only if a download would have put it there. So '007 is 007, and '24 Rioja is
// kept as it is.
pub fn name_in(cell: Str) -> Text {
  // Spaces round the cell aren't the name's, so they mustn't decide whether its ' is a mark.
  written = unicode.trim(cell)
  unmarked = csv.unescape_formula(written)
  is_marked = unmarked != written and as_downloaded(unmarked) == written

  // Taking off a mark can bare spaces that the first trim couldn't reach, such as a leading tab.
  if is_marked { unicode.trim(unmarked) } else { written }
}

fn as_downloaded(name: Text) -> Text {
  var out = csv.Writer.for_people(',', [name_format])
  out.write_row([name])
  rows = csv.rows(out.take_text(), ',') catch _ { panic("a Writer's text can be read") }
  rows[0][0]
}
