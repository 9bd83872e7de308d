// What the rows of a customers file do to the book.
import ../book { Book }
import ../catalog { GroupId }
import ../edits
import ./difference
import ./faults { BadRow }
import ./names { Names, first_mention }
import ./plan { Trial }
import ./sheet { Row }
import ../days { Day }

pub fn tried(book: Book, rows: [Row]) -> Trial {
  claim every start: Day { difference.grows_into(book, result.after, start) }

  known = Names(:customer, book.customers.map(one => copy one.name))
  var groups = Names(:group, book.groups.map(one => copy one.name))
  var trial = Trial { after: book }, first_rows = Map<Text, Int>()
  for row in rows {
    {
      name = first_mention(row, :customer, edit first_rows)
      found = known.find(name)
      group = group_for(row, edit trial.after, edit groups)
      if found is some(at) {
        trial.after.customers[at].group = group
      } else {
        edits.save_customer(edit trial.after, none, name, group) catch _ {
          panic("its name is new")
        }
      }

      trial.accepted += 1
    } catch fault {
      trial.bad_rows.push(BadRow { number: row.number, fault })
    }
  }

  trial
}

// A group that the book lacks is created.
fn group_for(row: Row, edit book: Book, edit groups: Names) -> GroupId? {
  name = try row.cells.get(:group)
  at = groups.find(name) else book.groups.size
  if at == book.groups.size {
    edits.save_group(edit book, none, name) catch _ { panic("its name is new") }
    groups.add(name, at)
  }

  book.groups[at].id
}
