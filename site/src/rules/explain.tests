import ./fixtures { Few, Sketch, ann, bob, cafes, deal, saved, sketched, tea }

test "each agreement that could have set the price has a verdict" {
  all = saved([
    deal(:discount, [(1, 20)]),
    deal(:discount, [(1, 5)], buyers: :group(cafes)),
    deal(:net, [(30, 7), (6, 8)], buyers: :customer(ann.id)),
    deal(:promise, [(1, 6)], first: 11, last: 20),
    deal(:promise, [(1, 6)], last: 9),
    deal(:net, [(1, 5)], buyers: :customer(bob.id)),
  ])

  product = tea()
  found = candidates(all, Order { customer: ann, product, quantity: 5, day: 10 })
  expect found.map(it => it.verdict) == [:ended(9), :starts(11), :needs(6), :applies, :outranked(8)]
}

test "the changes ahead give the quote on every later day" (sketches: List<Sketch>, repriced: Few) {
  all = sketched(sketches)
  var product = tea()
  product.list.set(repriced, 12)
  order = Order { customer: ann, product, quantity: 4, day: 1 }
  changes = changes_ahead(all, order)
  for day in 2..=14 {
    foretold = changes.last_where(change => change.day <= day)?.quote else quote(all, order)
    expect foretold == quote(all, Order { ..order, day })
  }
}
