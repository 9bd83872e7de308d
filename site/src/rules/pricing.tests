import ./fixtures { Sketch, ann, bob, cafes, deal, jam, saved, sketched, tea }

fn ladder(all: Agreements, customer: Customer, product: Product, day: Day) -> Text {
  steps(all, customer, product, day).map(step => "{step.quantity}: {step.quote.price}").join(", ")
}

test "the highest rank that covers an order sets its price, and discounts don't stack" {
  all = saved([
    deal(:discount, [(20, 15)], goods: :category("Drinks")),
    deal(:discount, [(1, 10)], buyers: :group(cafes), goods: :everything),
    deal(:net, [(5, 8.75)], buyers: :customer(ann.id)),
    deal(:promise, [(1, 9.99)], first: 10, last: 12),
  ])

  expect ladder(all, bob, jam(), 0) == "1: 4.00"
  expect ladder(all, bob, tea(), 0) == "1: 10.00, 20: 8.50"
  expect ladder(all, ann, jam(), 0) == "1: 3.60"
  expect ladder(all, ann, tea(), 9) == "1: 9.00, 5: 8.75"
  expect ladder(all, ann, tea(), 12) == "1: 9.99"
  expect ladder(all, ann, tea(), 13) == "1: 9.00, 5: 8.75"
}

test "the steps give the quote for every quantity" (sketches: List<Sketch>) {
  (all, product) = (sketched(sketches), tea())
  found = steps(all, ann, product, 5)
  for quantity in 1..=9 {
    expected = quote(all, Order { customer: ann, product, quantity, day: 5 })
    expect found.last_where(step => step.quantity <= quantity)?.quote == expected
  }
}
