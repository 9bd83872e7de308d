import ./fixtures { ann, deal, saved, tea }

test "a break is a cliff only if the larger order costs strictly less" {
  expect find(saved([deal(:net, [(10, 9)])]), ann, tea(), 0).is_empty()
  [cliff] = find(saved([deal(:net, [(10, 8.99)])]), ann, tea(), 0) else panic("there's one cliff")
  expect cliff.quantity == 10 and cliff.total_below() == 90 and cliff.total() == 89.90
}

test "a break that a higher rank hides is no cliff" {
  all = saved([deal(:net, [(10, 1)]), deal(:discount, [(1, 5)], buyers: :customer(ann.id))])
  expect find(all, ann, tea(), 0).is_empty()
}
