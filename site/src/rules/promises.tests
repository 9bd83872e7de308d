import ./fixtures { ann, bob, book_with, cafes, deal, jam, saved }

fn anns(deals: [Agreement], quantity: Quantity, day: Day) -> Assurance {
  assurance(book_with(saved(deals)), ann, quantity, day)
}

test "the smallest promised order is the least of the customer's own, on that day" {
  deals = [
    deal(:promise, [(30, 8), (12, 9)], last: 20),
    deal(:promise, [(8, 3)], buyers: :group(cafes), goods: :product(jam().id), last: 9),
    deal(:promise, [(2, 9)], buyers: :customer(bob.id), last: 20),
    deal(:net, [(3, 9)], last: 20),
  ]
  expect anns(deals, 1, 9) == :starts_at(8) and anns(deals, 1, 10) == :starts_at(12)
  expect anns(deals, 8, 9) == :safe_through(9) and anns(deals, 1, 21) == :nothing
}

test "a dearer promise cuts short only the orders that it covers" {
  deals = [
    deal(:promise, [(1, 8)], last: 20),
    deal(:promise, [(5, 9)], buyers: :group(cafes), first: 20, last: 20),
  ]
  expect anns(deals, 4, 0) == :safe_through(20) and anns(deals, 5, 0) == :safe_through(19)
}
