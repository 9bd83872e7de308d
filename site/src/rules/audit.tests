import ./agreement { Agreement }
import ./fixtures { ann, book_with, deal, saved }

// Tea lists at $10.00 and costs $7.00, and the floor is 15%.
fn anns_troubles(deals: [Agreement]) -> List<(Quantity, Trouble)> {
  found = findings(book_with(saved(deals)), 0).filter(it => it.customer == ann.id)
  found.map(it => (it.quantity, it.trouble))
}

test "a thin margin is found at whichever break has it" {
  expect anns_troubles([deal(:net, [(1, 8.24), (3, 8.23)])]) == [(3, :thin(7))]
}

test "a special price is flagged where an outranked break or the list would be lower" {
  special = deal(:net, [(1, 9.50)], buyers: :customer(ann.id))
  better = Quote { price: 9.40, source: AgreementId(2) }
  expect anns_troubles([special, deal(:discount, [(5, 5), (20, 6)])]) == [(20, :overpaying(better))]
  expect anns_troubles([deal(:net, [(1, 10.01)])])
    == [(1, :overpaying(Quote { price: 10, source: none }))]
}

test "a promise is flagged from sixty days before its last" {
  list = Quote { price: 10, source: none }
  expect anns_troubles([deal(:promise, [(1, 9)], last: 60)]) == [(1, :ending(60, list))]
  expect anns_troubles([deal(:promise, [(1, 9)], last: 61)]).is_empty()
  expect anns_troubles([deal(:net, [(1, 9)], last: 60)]).is_empty()
}
