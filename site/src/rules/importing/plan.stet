// An import that has been worked out on a copy of the book, to be previewed and then saved.
import ../book { Book }
import ../breaches { Breaches }
import ../days { Day }
import ./agreement_rows
import ./customer_rows
import ./difference { Difference }
import ./faults { BadRow }
import ./product_rows
import ./sheet { FileKind }

// The book with a file's good rows in it. `accepted` counts the things that those rows are about.
pub data Trial { after: Book, accepted: Int = 0, bad_rows: List<BadRow> = [] }

pub type Plan {
  pub readonly kind: FileKind,
  pub readonly start: Day,
  pub readonly before: Book,
  pub readonly after: Book,
  pub readonly shown: Difference,
  pub readonly unchanged: Int,
  pub readonly bad_rows: List<BadRow>,
  pub readonly ignored: Map<Int, Text>,
}
  claim difference.grows_into(@before, @after, @start)
  claim @shown.is_between(@before, @after, @start)

// `start` is the day on which a products file's amounts begin.
pub fn Plan.new(book: Book, kind: FileKind, bytes: [u8], start: Day) -> Plan {
  claim if succeeds { identical(result.before, book) and result.start == start }

  file = sheet.read(bytes, kind)
  trial = match kind {
    :products => product_rows.tried(book, file.rows, start)
    :customers => customer_rows.tried(book, file.rows)
    :agreements => agreement_rows.tried(book, file.rows)
  }

  shown = difference.between(book, trial.after, start)
  Plan {
    kind,
    start,
    before: book,
    after: trial.after,
    shown,
    unchanged: trial.accepted - shown.new_count() - shown.changes().size,
    bad_rows: (file.bad_rows + trial.bad_rows).sorted_by(row => row.number),
    ignored: file.ignored,
  }
}

pub fn Plan.changes_nothing(self) -> Bool {
  @shown.new_count() == 0 and @shown.changes().is_empty()
}

// This is about the whole file, so it waits until every row is good. No change to a product can
// break a promise, and nothing has been promised to a new customer.
pub fn Plan.broken_promises(self, today: Day) -> Breaches? {
  if @kind == :products or not @bad_rows.is_empty() { return none }
  after = Book { ..@after, customers: @after.customers[..@before.customers.size] }
  breaches.find(@before, after, today)
}

pub table Refusal | message: Str {
  bad_rows        | "The file has errors, so nothing was imported."
  book_changed    | "The book has changed, so nothing was imported. Check the new preview."
}

pub fn Plan.save(self, edit book: Book) {
  claim succeeds == (@bad_rows.is_empty() and old book == @before)
  claim if succeeds { identical(book, @after) } else { identical(book, old book) }

  // Nobody is moved, and nothing is repriced on any day, unless the preview names them.
  claim if succeeds {
    every at, was in @before.customers {
      book.customers[at] == was or any it in @shown.changed_customers { it.name == was.name }
    }
  }

  claim if succeeds {
    every at, was in @before.products {
      identical(book.products[at], was) or any it in @shown.changed_products { it.name == was.name }
    }
  }

  claim every id, one in book.agreements.by_id {
    every other_id, other in book.agreements.by_id { id == other_id or not one.clashes_with(other) }
  }

  if not @bad_rows.is_empty() { fail Refusal.bad_rows }
  if book != @before { fail Refusal.book_changed }
  book = copy @after
}
