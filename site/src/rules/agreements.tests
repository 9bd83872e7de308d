import ./fixtures { deal, saved }

test "agreements of equal rank can't share even one day" {
  var all = saved([deal(:net, [(1, 9)], last: 10)])
  expect all.save(none, deal(:discount, [(50, 5)], first: 10)) fails :clash(_)
  all.save(none, deal(:discount, [(50, 5)], first: 11))
  expect all.by_id.size == 2
}

test "an edit doesn't clash with the agreement that it replaces, but can with another" {
  var all = saved([deal(:net, [(1, 9)], last: 10), deal(:net, [(1, 8)], first: 20)])
  all.save(AgreementId(1), deal(:net, [(1, 7)], last: 19))
  expect all.refusal(AgreementId(1), deal(:net, [(1, 7)])) == :clash(AgreementId(2))
}

test "an edit doesn't bring back an agreement that was deleted" {
  var all = saved([deal(:net, [(1, 9)])])
  all.remove(AgreementId(1))
  expect all.save(AgreementId(1), deal(:net, [(1, 7)])) fails :deleted
}

test "saved text that has a clash isn't read" {
  all = saved([deal(:net, [(1, 9)], last: 10), deal(:net, [(1, 8)], first: 20)])
  text = json.encode(all)
  expect json.try_decode<Agreements>(text) == all
  expect json.try_decode<Agreements>(text.replace(`"first":20`, `"first":10`)) is none
}
