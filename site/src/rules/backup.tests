import ./catalog { CustomerId }
import ./fixtures { book_with, deal, saved }
import ./increase
import ./money
import ./price_sheet
import ./sample { sample_book }

test "a book reads back as it was written, even after an increase" {
  before = sample_book(20_000)
  products = Set.of(before.products.map(product => product.id))
  plan = increase.Increase {
    start: 20_010,
    products,
    rise: money.Rise { rate: 3 },
    cost_rate: 2,
    raises_net_prices: true,
  }

  after = before.increased(plan, 20_000)
  expect from_text(to_text(after)) == after
}

test "other JSON isn't taken for an empty book" { expect from_text(`{"name":"a package"}`) is none }

test "a book whose ids are muddled isn't read" {
  sound = sample_book(20_000)
  expect from_text(to_text(Book { ..sound, next_id: 20 })) is none
  expect from_text(to_text(Book { ..sound, groups: [] })) is none
  expect from_text(to_text(Book { ..sound, products: sound.products + sound.products })) is none
}

test "a book isn't read if a promise in it would go to the next customer who's added" {
  stray = deal(:promise, [(1, 1)], buyers: :customer(CustomerId(6)), last: 99)
  expect from_text(to_text(book_with(saved([stray])))) is none
}

// A round trip would pass even if the format changed, which would strand people's backups.
const kept_backup = `{"pricebook":{"groups":[{"id":1,"name":"Cafés"}],`
  + `"customers":[{"id":2,"name":"Ann","group":1}],`
  + `"products":[{"id":3,"name":"Tea","category":"Drinks",`
  + `"list":{"opening":10.00,"changes":[[20900,11.00]]},"cost":{"opening":7.00,"changes":[]}}],`
  + `"agreements":{"by_id":[[1,{"name":"Tea lock","kind":"promise","buyers":{"group":1},`
  + `"goods":{"product":3},"period":{"first":20800,"last":20950},`
  + `"tiers":[{"quantity":5,"amount":8.50}]}]],"next_id":2},"margin_floor":20.00,`
  + `"increases":[{"start":20900,"products":[3],"rise":{"rate":10.00,"rounding":"cent"},`
  + `"cost_rate":0.00,"raises_net_prices":false}],`
  + `"views":[{"name":"Ann's","show":"thin","search":"ann","filter":"","sort":""}],"next_id":4}}`

test "a backup that someone has kept still gives its prices" {
  book = from_text(kept_backup) else panic("it's a sound book")
  sheet = [20_950, 20_951].flat_map(day => price_sheet.lines(book, book.customers[0], 5, day))
  expect sheet.map(it => "{it.agreement} {it.price} {it.is_thin}")
    == ["Tea lock 8.50 true", "List price 11.00 false"]
  expect book.increases[0].rise.rate == 10 and book.views[0].search == "ann"
}

test "in a backup that doesn't say who gave a net price its last day, a person did" {
  book = from_text(kept_backup.replace(`"promise"`, `"net"`)) else panic("it's a sound book")
  after = book.increased(increase.Increase { ..book.increases[0], raises_net_prices: true }, 20_800)
  [line] = price_sheet.lines(after, after.customers[0], 5, 20_950) else panic("there's one product")
  expect line.price == 8.50 and line.last_day == 20_950
}
