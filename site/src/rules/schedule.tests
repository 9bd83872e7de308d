test "each change holds until the next, in whatever order they were made" {
  var schedule = Schedule { opening: 1 }
  schedule.set(20, 3)
  schedule.set(10, 9)
  schedule.set(10, 2)
  expect [9, 10, 19, 20].map(day => schedule.on(day).text()) == ["1.00", "2.00", "2.00", "3.00"]
  expect schedule.next_change(10) == 20

  expect schedule.next_change(20) is none
}

test "a planned change is canceled by setting the old amount on its day" {
  var schedule = Schedule { opening: 1 }
  schedule.set(10, 2)
  schedule.set(10, 1)
  expect schedule.next_change(0) is none
}

test "a rise leaves the past alone, and carries into a change that's planned for later" {
  var planned = Schedule { opening: 10 }
  planned.set(20, 12)
  raised = planned.raised(15, Rise { rate: 10 }) else panic("these are small prices")
  expect [14, 15, 20].map(day => raised.on(day).text()) == ["10.00", "11.00", "13.20"]
}
