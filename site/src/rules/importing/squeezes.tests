import ../fixtures { Few, Sketch, ann, book_with, deal, no_increase, saved, sketched }
import ../model
import ./files { planned }

fn listed(book: Book, line: Text) -> List<Text> {
  find(book, planned(book, :products, [line]).after.products, 3).map(
    it => "{it.customer} {it.product} {it.quantity} {it.price} {it.margin?.text() else "free"}"
  )
}

test "a break that turns thin is listed, but not one that was thin already" {
  book = book_with(saved([deal(:net, [(1, 9.50), (5, 8.50), (9, 8)], buyers: :customer(ann.id))]))
  expect listed(book, "Tea,,,7.50") == ["Ann Tea 5 8.50 11.76"]
}

test "a new category can turn a price thin, and so can being new" {
  book = book_with(saved([
    deal(:discount, [(4, 20)], buyers: :customer(ann.id), goods: :category("Pantry")),
  ]))
  expect listed(book, "Tea,Pantry,,") == ["Ann Tea 4 8.00 12.50"]
  expect listed(book, "Rum,Drinks,10,9") == ["Ann Rum 1 10.00 10.00", "Bob Rum 1 10.00 10.00"]
}

// The model's price in cents, if that's thin.
fn thin_price(book: Book, order: Order) -> Int? {
  it = model.figures(book, no_increase(), order)
  if (it.before - it.cost_before) * 100 < 15 * it.before { it.before } else { none }
}

test "each price that turns thin in the model is listed once, at its smallest order" (
  sketches: List<Sketch>,
  is_moved: Bool,
  list: Few,
  cost: Few,
  day: Few,
) {
  book = book_with(sketched(sketches))
  line = "Tea,{if is_moved { "Pantry" } else { "" }},{list + 7},{cost + 3}"
  after = planned(book, :products, [line], start: day).after
  var expected = List<(Text, Int, Int)>()
  for customer in book.customers {
    var seen = Set<Int>()
    for quantity in 1..=9 {
      order = Order { customer, product: book.products[0], quantity, day }
      price = thin_price(after, Order { ..order, product: after.products[0] }) else continue
      if thin_price(book, order) is none and seen.add(price) {
        expected.push((customer.name, quantity, price))
      }
    }
  }

  expect find(book, after.products, day)
      .map(it => (copy it.customer, Int(it.quantity), it.price.units))
    == expected
}
