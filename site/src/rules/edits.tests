import ./backup
import ./fixtures { Few, Sketch, ann, bob, book_with, cafes, deal, saved, sketched, tea }

test "a name can't be blank or another's, but can stay as it is" {
  var book = book_with(saved([]))
  expect save_customer(edit book, none, " ", none) fails :unnamed
  expect save_customer(edit book, bob.id, "ANN ", none) fails :name_taken
  save_customer(edit book, bob.id, "Bob", cafes)
  expect book.customers == [ann, Customer { ..bob, group: cafes }]
}

test "deleting a group keeps its customers, and takes only its own agreements" {
  var book = book_with(saved([deal(:net, [(1, 9)], buyers: :group(cafes)), deal(:net, [(1, 8)])]))
  delete_group(edit book, cafes)
  expect book.customers == [Customer { ..ann, group: none }, bob]
  expect book.agreements.by_id.values() == [deal(:net, [(1, 8)])]
  expect save_group(edit book, cafes, "Cafés") fails :deleted
  expect save_customer(edit book, ann.id, "Ann", cafes) fails :deleted
}

test "a new list price leaves earlier days alone, and a category keeps its agreements' spelling" {
  var book = book_with(saved([deal(:discount, [(1, 5)], goods: :category("Leaves"))]))
  save_product(edit book, tea().id, ProductEntry {
    name: "Tea",
    category: " leaves",
    list: 12,
    cost: 7,
    from: 5,
  })

  product = book.products[0]
  expect product.list.on(4) == 10 and product.list.on(5) == 12 and product.cost == tea().cost
  expect product.category == "Leaves"
}

// An id may be one that's been deleted, or one that belongs to another kind of thing.
type Edit =
  | group(id: Few?, name: Few)
  | customer(id: Few?, name: Few, group: Few?)
  | product(id: Few?, name: Few, from: Few)
  | new_view(name: Few)
  | no_group(id: Few)
  | no_customer(id: Few)
  | no_product(id: Few)

const names: List<Text> = ["Ann", "ann ", "Cafés", "Tea", "Cy", "Di", " "]

fn make(edit book: Book, change: Edit) {
  match change {
    :group(id, name) => save_group(edit book, id.map(it => GroupId(it)), names[name])
    :customer(id, name, group) => save_customer(
      edit book,
      id.map(it => CustomerId(it)),
      names[name],
      group.map(it => GroupId(it)),
    )
    :product(id, name, from) => {
      entry = ProductEntry { name: names[name], category: "Drinks", list: 3, cost: 2, from }
      save_product(edit book, id.map(it => ProductId(it)), entry)
    }
    :new_view(name) => save_view(edit book, SavedView {
      name: names[name],
      show: :thin,
      search: "",
      filter: "",
      sort: "",
    })
    :no_group(id) => delete_group(edit book, GroupId(id))
    :no_customer(id) => delete_customer(edit book, CustomerId(id))
    :no_product(id) => delete_product(edit book, ProductId(id))
  }
}

// Reading refuses a repeated id or a missing group, so an edit that made one would lose the book.
test "after any edits, the book reads back and no agreement names what's gone" (
  sketches: List<Sketch>,
  changes: List<Edit>,
) {
  var book = book_with(sketched(sketches))
  for change in changes {
    make(edit book, change) catch _ { continue }
  }

  expect backup.from_text(backup.to_text(book)) == book
  expect book.agreements.by_id.all(
    (_, one) => book.has_buyers(one.buyers) and book.has_goods(one.goods)
  )
}
