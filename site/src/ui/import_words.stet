// How the trouble with a file is put into words.
import locale
import ../rules/book { Book }
import ../rules/importing/faults { Fault }
import ../rules/importing/sheet { FileKind, Unreadable }
import ./agreement_words { flaw_text, gap_text, overlap_in_book, overlap_in_file }

pub fn why_unreadable(kind: FileKind, problem: Unreadable) -> Text {
  match problem {
    :not_utf8 =>
      "This isn't a UTF-8 CSV file. In your spreadsheet, choose Save As, and then “CSV UTF-8”."
    :bad_headings => "Row 1 has a quote or a line break that's out of place."
    :repeated(column) => "Row 1 has two columns named {column.heading}."
    :missing(columns) => "Row 1 lacks {locale.list(columns.map(it => Text(it.heading)))}, which a file of {kind.name} needs. "
      + "Check that you picked the right kind, and that commas separate the columns."
  }
}

pub fn why_bad(book: Book, fault: Fault) -> Text {
  match fault {
    :not_csv => "A quote or a line break is out of place, so the file can't be read from here on."
    :too_wide => "It has more cells than row 1. A cell with a comma in it needs quotes."
    :blank(column) => "{column.heading} is blank."
    :misread(column, text, why) => "{column.heading} “{text}” {why.message}"
    :repeated(column, row) => "It has the same {column.name} as row {row}."
    :ambiguous(column, name) => "The book has more than one {column.name} named “{name}”."
    :new_product_lacks(column) => "A new product needs a {column.heading.lower_ascii()}."
    :unknown(column, name) => "The book has no {column.name} named “{name}”."
    :both(one, other) => "Give a {one.heading} or a {other.heading}, but not both."
    :backward => gap_text(:backward)
    :flawed(flaw) => flaw_text(flaw)
    :clashes_in_file(name, row) => overlap_in_file(name, row)
    :clashes_in_book(id) => "{overlap_in_book(book, id)} An import never edits an agreement."
  }
}

pub fn ignored_columns(headings: Map<Int, Text>) -> Text {
  names =
    headings.map((at, heading) => if heading == "" { "column {at + 1}" } else { "“{heading}”" })
  "Ignored {if names.size == 1 { "column" } else { "columns" }}: {locale.list(names)}."
}
