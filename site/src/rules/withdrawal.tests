import ./backup
import ./catalog { CustomerId }
import ./edits { ProductEntry }
import ./fixtures {
  Few, PlanSketch, Sketch, ann, bob, book_with, cafes, deal, jam, saved, sketched, tea,
}
import ./increase { Increase }
import ./money { Rate, Rise }

fn tenth(start: Day) -> Increase {
  Increase {
    start,
    products: Set.of([tea().id, jam().id]),
    rise: Rise { rate: 10 },
    cost_rate: 10,
    raises_net_prices: true,
  }
}

// Ann has a net price on tea, which an increase splits into agreements 1 and 2.
fn plain_book() -> Book {
  book_with(saved([deal(:net, [(1, 9)], buyers: :customer(ann.id))]))
}

test "only the last increase can be withdrawn, before its first day and with its receipt" {
  book = plain_book().increased(tenth(20), 0).increased(tenth(10), 0)
  expect refusal(book, 1, 9) is none and refusal(book, 0, 9) == :not_last
  expect withdrawn(book, 10) fails :begun
  expect withdrawn(Book { ..book, receipts: Map() }, 9) fails :no_receipt
  expect withdrawn(plain_book(), 9) fails :not_last
}

test "the next increase drops the receipts of those that have begun" {
  book = plain_book().increased(tenth(10), 0).increased(tenth(11), 0)
  expect book.increased(tenth(30), 10).receipts.keys() == [1, 2]
}

test "any change to a product's amounts leaves it whole, and the others go back" {
  var book = plain_book().increased(tenth(10), 0)
  dearer = copy book.agreements.by_id[AgreementId(2)]
  match each(0..6) {
    0 => book.products[0].list.set(5, 12)
    1 => book.products[0].cost.set(10, 7)
    2 => book.agreements.remove(AgreementId(2))
    3 => _ = book.agreements.save(none, deal(:net, [(1, 9)], last: 3))
    4 => _ = book.agreements.save(AgreementId(2), Agreement { ..dearer, kind: :discount })
    else => _ = book.agreements.save(AgreementId(2), Agreement {
      ..dearer,
      period: days.Period { first: 10, last: 30 },
    })
  }

  after = withdrawn(book, 0)
  expect edited_products(book) == [book.products[0]]
  expect after.products == [book.products[0], jam()] and after.agreements == book.agreements
}

test "a new name, a new promise and a deleted customer are kept, and the prices still go back" {
  var book = plain_book().increased(tenth(10), 0)
  promise = deal(:promise, [(1, 8)], last: 30)
  book.agreements.save(none, promise)
  edits.delete_customer(edit book, ann.id)
  edits.delete_product(edit book, jam().id)
  edits.save_product(edit book, tea().id, ProductEntry {
    name: "Chai",
    category: "Hot",
    list: 11,
    cost: 7.70,
    from: 10,
  })

  after = withdrawn(book, 0)
  expect after.products == [Product { ..tea(), name: "Chai", category: "Hot" }]
  expect after.customers == [bob] and after.agreements.by_id.values() == [promise]
}

test "saving an amount that a rise rounded to nothing isn't a change" {
  var book = plain_book().increased(Increase { ..tenth(10), cost_rate: 0.01 }, 0)
  book.products[0].cost.set(10, 7)
  expect withdrawn(book, 0).products == [tea(), jam()]
}

test "a receipt that was edited by hand can't put a clash or a stray id in the book" {
  var book = book_with(saved([deal(:net, [(1, 9)], first: 5), deal(:net, [(1, 8)], last: 4)]))
    .increased(tenth(10), 0)
  book.receipts[0].by_product[tea().id].before.net_prices[AgreementId(1)].period.first = 4
  expect withdrawn(book, 0) fails :damaged
  book.receipts[0].by_product[tea().id].before.net_prices[AgreementId(1)].buyers =
    :customer(CustomerId(6))
  expect backup.from_text(backup.to_text(book)) is none
}

test "withdrawing each increase in turn from a backup gives each earlier book" (
  sketches: List<Sketch>,
  repriced: Few,
  plans: [PlanSketch; 3],
) {
  var book = book_with(sketched(sketches)), earlier = List<Book>()
  book.products[0].list.set(repriced, 12)
  for plan in plans {
    earlier.push(book)
    book = book.increased(plan.increase(earliest: 1), 0)
  }

  for was in reverse earlier {
    book = withdrawn(backup.from_text(backup.to_text(book)) else panic("it reads back"), 0)
    expect book.agreements.by_id == was.agreements.by_id
    expect Book { ..book, agreements: was.agreements } == was
  }
}

type Edit = save(id: Few?, Sketch) | remove(id: Few) | list(day: Few) | no_ann | no_cafes | no_jam

fn make(edit book: Book, change: Edit) {
  match change {
    :save(id, sketch) => _ = book.agreements.save(id.map(it => AgreementId(it)), sketch.agreement())
    :remove(id) => book.agreements.remove(AgreementId(id))
    :list(day) => book.products[0].list.set(day, 12)
    :no_ann => edits.delete_customer(edit book, ann.id)
    :no_cafes => edits.delete_group(edit book, cafes)
    :no_jam => edits.delete_product(edit book, jam().id)
  }
}

test "after any edits, each product is wholly as it was or wholly as it is" (
  sketches: List<Sketch>,
  plan: PlanSketch,
  changes: List<Edit>,
) {
  first = book_with(sketched(sketches))
  var book = first.increased(plan.increase(earliest: 1), 0)
  for change in changes {
    make(edit book, change) catch _ { continue }
  }

  after = withdrawn(book, 0)
  expect after.products.size == book.products.size
  for at, product in after.products {
    is_named = edited_products(book).any(it => it.id == product.id)
    source = if is_named or not plan.increase(earliest: 1).products.has(product.id) {
      book
    } else {
      first
    }

    expect product == source.products[at]
    expect after.agreements.by_id.filter((_, one) => one.is_net_price_on(product.id))
      == source.agreements.by_id.filter(
        (_, one) => one.is_net_price_on(product.id)
          and (book.has_buyers(one.buyers) or source == book)
      )
  }
}
