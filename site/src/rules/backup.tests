import ./catalog { CustomerId }
import ./fixtures { book_with, deal, saved }
import ./increase
import ./money
import ./sample { sample_book }

test "a book reads back as it was written, even after an increase" {
  before = sample_book(20_000)
  products = Set.of(before.products.map(product => product.id))
  plan = increase.Increase {
    start: 20_010,
    products,
    rise: money.Rise { rate: 3 },
    cost_rate: 2,
    raises_net_prices: true,
  }

  after = before.increased(plan, 20_000)
  expect from_text(to_text(after)) == after
}

test "other JSON isn't taken for an empty book" { expect from_text(`{"name":"a package"}`) is none }

test "a book whose ids are muddled isn't read" {
  sound = sample_book(20_000)
  expect from_text(to_text(Book { ..sound, next_id: 20 })) is none
  expect from_text(to_text(Book { ..sound, groups: [] })) is none
  expect from_text(to_text(Book { ..sound, products: sound.products + sound.products })) is none
}

test "a book isn't read if a promise in it would go to the next customer who's added" {
  stray = deal(:promise, [(1, 1)], buyers: :customer(CustomerId(6)), last: 99)
  expect from_text(to_text(book_with(saved([stray])))) is none
}
