// What the rows of a products file do to the book.
import unicode
import ../book { Book }
import ../catalog { Product }
import ../days { Day }
import ../edits { ProductEntry }
import ../money { Price }
import ./cells
import ./difference
import ./faults { BadRow, Fault }
import ./names { Names, first_mention }
import ./plan { Trial }
import ./sheet { Row }

// With no `at`, it's a new product.
data Entry { name: Text, at: Size?, category: Text?, list: Price?, cost: Price? }

pub fn tried(book: Book, rows: [Row], start: Day) -> Trial {
  claim difference.grows_into(book, result.after, start)

  known = Names(:product, book.products.map(one => copy one.name))
  var spellings = Map.of(book.categories(), name => (unicode.name_key(name), copy name))
  var trial = Trial { after: book }, first_rows = Map<Text, Int>()
  for row in rows {
    {
      entry = entry_in(row, known, edit first_rows, edit spellings)
      if entry.at is some(at) {
        trial.after.products[at] = changed(book.products[at], entry, start)
      } else {
        add(edit trial.after, entry, start)
      }

      trial.accepted += 1
    } catch fault {
      trial.bad_rows.push(BadRow { number: row.number, fault })
    }
  }

  trial
}

fn entry_in(
  row: Row,
  known: Names,
  edit first_rows: Map<Text, Int>,
  edit spellings: Map<Text, Text>,
) -> Entry {
  name = first_mention(row, :product, edit first_rows)
  category =
    row.cells.get(:category).map(it => copy spellings.get_or_insert(unicode.name_key(it), it))
  Entry {
    name,
    at: known.find(name),
    category,
    list: row.value(:list, cells.dollars),
    cost: row.value(:cost, cells.dollars),
  }
}

// An amount that's already right isn't set again, since that could drop a change from its history.
fn changed(take product: Product, entry: Entry, start: Day) -> Product {
  claim difference.is_kept(old product, result, start)
  claim result.list.on(start) == (entry.list else (old product).list.on(start))
  claim result.cost.on(start) == (entry.cost else (old product).cost.on(start))

  if entry.category is some(name) and not edits.is_same_name(name, product.category) {
    product.category = name
  }

  if entry.list is some(list) and list != product.list.on(start) { product.list.set(start, list) }
  if entry.cost is some(cost) and cost != product.cost.on(start) { product.cost.set(start, cost) }
  product
}

fn add(edit book: Book, entry: Entry, start: Day) {
  whole = ProductEntry {
    name: entry.name,
    category: entry.category else fail Fault.new_product_lacks(:category),
    list: entry.list else fail Fault.new_product_lacks(:list),
    cost: entry.cost else fail Fault.new_product_lacks(:cost),
    from: start,
  }

  edits.save_product(edit book, none, whole) catch _ { panic("it has a category and a new name") }
}
