import ./fixtures { deal }

test "an agreement comes back from its form as it went in" {
  one = deal(:promise, [(1, 9), (12, 8.50)], first: 5, last: 5)
  expect Form.from(one).agreement() == one
}

test "a form says what it lacks" {
  var form = Form.from(deal(:net, [(1, 9)], first: 5))
  expect Form { ..form, name: " " }.agreement() fails :unnamed
  expect Form { ..form, goods: none }.agreement() fails :goods
  expect Form { ..form, last: Date.from_day_number(4) }.agreement() fails :backward
  form.add_tier()
  expect form.agreement() fails :tier
}

test "a form keeps its amounts through a change of kind only if their unit stays" {
  var form = Form.from(deal(:net, [(1, 9)]))
  form.set_kind(:promise)
  expect form.tiers[0].amount == 9
  form.set_kind(:discount)
  expect form.tiers[0].amount is none
}

test "a last day that an increase gave becomes a person's only if they change it, or the kind" {
  ended = Agreement { ..deal(:net, [(1, 9)], last: 5), is_ended_by_increase: true }
  form = Form.from(ended)
  expect form.agreement() == ended
  expect Form { ..form, name: "Renamed" }.agreement().agreed_last_day() is none
  expect Form { ..form, last: Date.from_day_number(4) }.agreement().agreed_last_day() == 4
  expect Form { ..form, last: none }.agreement() == deal(:net, [(1, 9)])
  expect not Form { ..form, kind: :promise }.agreement().is_ended_by_increase
}
