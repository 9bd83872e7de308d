import ./agreement { AgreementId }
import ./fixtures { Few, Sketch, ann, bob, book_with, cafes, deal, no_increase, saved, sketched }
import ./model

test "a promise that becomes a discount is broken on the day that the list price rises" {
  var before = book_with(saved([deal(:promise, [(1, 9.50), (5, 9)], last: 20)]))
  before.products[0].list.set(15, 10.50)
  after = Book { ..before, agreements: saved([deal(:discount, [(1, 10)])]) }
  found = find(before, after, 0) else panic("five cost $9.45 each from day 15")
  expect (found.earliest.day, found.earliest.quantity, found.other_customers) == (15, 5, 1)
  expect find(before, after, 20)?.earliest.day == 20 and find(before, after, 21) is none
}

test "joining a group can break a promise, and the earliest order may be anyone's" {
  dearer = deal(:promise, [(1, 9)], buyers: :group(cafes), first: 3, last: 6)
  before = book_with(saved([deal(:promise, [(1, 8)], last: 20), dearer]))
  var after = copy before
  after.customers[1].group = cafes
  after.agreements.save(AgreementId(1), deal(:promise, [(1, 8)], last: 19))
  found = find(before, after, 0) else panic("Bob is hit on day 3, and Ann on day 20")
  expect (found.earliest.customer, found.earliest.day, found.other_customers) == (bob.id, 3, 1)
}

// The days on which the plain model has one of this customer's promised orders dearer.
fn dearer_days(before: Book, after: Book, at: Int, today: Day) -> List<Day> {
  var days = List<Day>()
  for product in before.products {
    for day in today..=13 {
      for quantity in 1..=7 {
        order = Order { customer: before.customers[at], product, quantity, day }
        was = model.figures(before, no_increase(), order)
        now = model.figures(after, no_increase(), Order { ..order, customer: after.customers[at] })
        if was.kind == :promise and now.before > was.before { days.push(day) }
      }
    }
  }

  days
}

test "the search for broken promises agrees with a plain model that tries every order" (
  sketches: List<Sketch>,
  replaced: Few?,
  new: Sketch,
  moves_ann: Bool,
  today: Few,
) {
  before = book_with(sketched(sketches))
  var after = copy before
  id = replaced.map(it => AgreementId(it))
  if after.agreements.refusal(id, new.agreement()) is none {
    after.agreements.save(id, new.agreement())
  }

  if moves_ann { after.customers[0] = Customer { ..ann, group: none } }
  firsts = [0, 1].filter_map(at => dearer_days(before, after, at, today).min())
  found = find(before, after, today)
  expect found?.earliest.day == firsts.min()
  if found is some(it) { expect it.other_customers == firsts.size - 1 }
}
