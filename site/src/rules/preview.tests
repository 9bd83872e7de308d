import ./agreement { Agreement }
import ./fixtures { ann, book_with, deal, saved, tea }
import ./reach

// Tea goes from $10.00 to $11.00 on day 10, and its cost from $7.00 to $7.70.
fn preview(deals: [Agreement]) -> List<Line> {
  plan = Increase {
    start: 10,
    products: Set.of([tea().id]),
    rise: money.Rise { rate: 10 },
    cost_rate: 10,
  }

  book = book_with(saved(deals))
  lines(book, book.increased(plan, 0), plan)
}

fn Line.summary(self) -> Text { "{@customer} {@quantity}+ on {@day}: {@before} to {@after}" }

test "a promise with a minimum shields only the larger orders, and its margin is squeezed" {
  found = preview([deal(:promise, [(5, 8.50)], buyers: :customer(ann.id), last: 10)])
  expect found.map(line => line.summary()) == [
    "Ann 1+ on 10: 10.00 to 11.00",
    "Ann 5+ on 10: 8.50 to 8.50",
    "Bob 1+ on 10: 10.00 to 11.00",
  ]
  expect found[1].margin_before == 17.64 and found[1].margin == 9.41
  expect found[1].is_thin and not found[1].was_thin
  expect reach.by_customer(found).map(it => "{it.raised} {it.shielded} {it.average}")
    == ["1 1 5.41", "1 0 10.00"]
}

test "a promise that ends before the start shields nobody" {
  expect preview([deal(:promise, [(1, 8)], last: 9)]).all(line => line.rises())
}

test "a promise that begins after the start is shown too" {
  found = preview([deal(:promise, [(1, 8.50)], buyers: :customer(ann.id), first: 30, last: 40)])
  expect found.filter(line => line.is_thin).map(line => line.summary())
    == ["Ann 1+ on 30: 8.50 to 8.50"]
}
