import ./fixtures { ann, book_with, cafes, deal, saved }

// The first of the agreements is the one that's asked about.
fn reason_for(deals: [Agreement], from: Day = 0) -> Reason? {
  reason(book_with(saved(deals)), AgreementId(1), from)
}

fn for_ann(quantity: Quantity, first: Day, last: Day?) -> Agreement {
  deal(:net, [(quantity, 9)], buyers: :customer(ann.id), first: first, last: last)
}

test "an agreement with nobody or nothing to cover never applies" {
  expect reason_for([deal(:net, [(1, 9)], buyers: :group(catalog.GroupId(99)))]) == :no_customers
  expect reason_for([deal(:discount, [(1, 9)], goods: :category("Fish"))]) == :no_products
  expect reason_for([for_ann(1, 0, 4)], from: 5) == :ended
  expect reason_for([for_ann(1, 0, 4)], from: 4) is none
}

test "two rivals can hide an agreement between them, unless they leave a day or a quantity" {
  hidden = deal(:net, [(5, 9)], buyers: :group(cafes))
  expect reason_for([hidden, for_ann(1, 0, 9), for_ann(5, 10, none)])
    == :outranked([AgreementId(2), AgreementId(3)])
  expect reason_for([hidden, for_ann(1, 0, 9), for_ann(5, 11, none)]) is none
  expect reason_for([hidden, for_ann(1, 0, 9), for_ann(6, 10, none)]) is none
}
