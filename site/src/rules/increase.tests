import ./book { Book }
import ./catalog { Customer }
import ./fixtures { Few, Sketch, ann, bob, book_with, deal, saved, sketched, tea }
import ./money { Price, Quantity, Rounding }

fn tenth_on_tea() -> Increase {
  Increase {
    start: 10,
    products: Set.of([tea().id]),
    rise: Rise { rate: 10 },
    raises_net_prices: true,
  }
}

fn tea_quote(book: Book, customer: Customer, day: Day, quantity: Quantity = 1) -> pricing.Quote {
  quote(book.agreements, Order { customer, product: book.products[0], quantity, day })
}

test "a promise holds through its last day, and then the raised list price applies" {
  book = book_with(saved([deal(:promise, [(1, 8)], buyers: :customer(ann.id), last: 20)]))
  after = book.increased(tenth_on_tea(), 0)
  expect tea_quote(after, ann, 20).price == 8 and tea_quote(after, ann, 21).price == 11
  expect tea_quote(after, bob, 9).price == 10 and tea_quote(after, bob, 10).price == 11
  expect after.products[1] == book.products[1]
}

test "a net price rises only if that's asked for, and only from the start" {
  book = book_with(saved([deal(:net, [(1, 9), (5, 8)])]))
  after = book.increased(tenth_on_tea(), 0)
  expect tea_quote(after, ann, 9).price == 9 and tea_quote(after, ann, 10).price == 9.90
  expect tea_quote(after, ann, 10, quantity: 5).price == 8.80

  left_alone = book.increased(Increase { ..tenth_on_tea(), raises_net_prices: false }, 0)
  expect left_alone.agreements == book.agreements
}

test "a cost rises by its own rate, to the cent, however prices are rounded" {
  plan = Increase { ..tenth_on_tea(), rise: Rise { rate: 0.5, rounding: :dime }, cost_rate: 3 }
  product = book_with(saved([])).increased(plan, 0).products[0]
  expect product.list.on(10) == 10.10 and product.cost.on(10) == 7.21 and product.cost.on(9) == 7
}

test "an increase can't start in the past, or go over the limit" {
  expect book_with(saved([])).increased(tenth_on_tea(), 11) fails :in_the_past
  dear = book_with(saved([deal(:net, [(1, 999_999)])]))
  expect dear.increased(tenth_on_tea(), 10) fails :over_the_limit
}

test "earlier prices stay, none falls, and net prices rise just once, unless they have our word" (
  sketches: List<Sketch>,
  start: Few,
  rise: Rise,
) {
  book = book_with(sketched(sketches))
  after = book.increased(Increase { ..tenth_on_tea(), start, rise }, 0)
  for day in 0..=13 {
    for quantity in 1..=7 by 3 {
      was = tea_quote(book, ann, day, quantity: quantity)
      now = tea_quote(after, ann, day, quantity: quantity)
      expect now.price >= was.price
      if day < start {
        expect now == was
      } else if book.agreement(was.source) is some(one) and one.kind == :net {
        if one.period.last is none or one.is_ended_by_increase {
          expect rise.on(was.price) == now.price
        } else {
          expect now == was
        }
      }
    }
  }
}
