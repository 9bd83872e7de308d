import ./fixtures { ann, cafes, deal }

test "an agreement that makes no sense has a flaw" {
  expect deal(:net, []).flaw() == :no_tiers
  expect deal(:net, [(5, 1), (1, 2), (5, 3)]).flaw() == :repeated_quantity
  expect deal(:discount, [(1, 100.01)]).flaw() == :discount_over_100
  expect deal(:net, [(1, 5)], goods: :everything).flaw() == :no_product
  expect deal(:promise, [(1, 5)]).flaw() == :no_last_day
  expect deal(:promise, [(1, 500)], last: 0).flaw() is none
}

test "a promise ranks first, then the narrower buyers, then the narrower goods" {
  rising = [
    deal(:discount, [(1, 5)], goods: :everything),
    deal(:discount, [(1, 5)], goods: :category("Drinks")),
    deal(:net, [(1, 5)]),
    deal(:discount, [(1, 5)], buyers: :group(cafes), goods: :everything),
    deal(:discount, [(1, 5)], buyers: :group(cafes), goods: :category("Drinks")),
    deal(:net, [(1, 5)], buyers: :group(cafes)),
    deal(:discount, [(1, 5)], buyers: :customer(ann.id), goods: :everything),
    deal(:discount, [(1, 5)], buyers: :customer(ann.id), goods: :category("Drinks")),
    deal(:net, [(1, 5)], buyers: :customer(ann.id)),
    deal(:promise, [(1, 5)], last: 9),
    deal(:promise, [(1, 5)], buyers: :group(cafes), last: 9),
    deal(:promise, [(1, 5)], buyers: :customer(ann.id), last: 9),
  ]

  for at in 1..rising.size { expect rising[at - 1].rank() < rising[at].rank() }
}

test "an order gets the highest tier that it reaches" {
  breaks = deal(:net, [(50, 8), (10, 9)])
  expect breaks.tier_for(9) is none
  expect breaks.tier_for(49)?.amount == 9
  expect breaks.tier_for(50)?.amount == 8
}
