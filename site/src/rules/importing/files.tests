// What the tests of importing share.
import ../book { Book }
import ../days { Day }
import ./faults { Fault }
import ./plan { Plan }
import ./sheet { FileKind }

// The lines go under all of that kind's headings.
pub fn planned(book: Book, kind: FileKind, lines: [Text], start: Day = 3) -> Plan {
  headings = kind.columns.map(column => column.heading).join(",")
  Plan(book, kind, "{headings}\n{lines.join("\n")}", start)
}

// How many are new, changed and unchanged.
pub fn counts(it: Plan) -> (Int, Int, Int) {
  (it.shown.new_count(), it.shown.changes().size, it.unchanged)
}

pub fn faults_in(it: Plan) -> List<(Int, Fault)> {
  it.bad_rows.map(row => (row.number, copy row.fault))
}
