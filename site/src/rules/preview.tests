import ./agreement { Agreement }
import ./fixtures { Few, PlanSketch, Sketch, ann, book_with, deal, jam, saved, sketched, tea }
import ./model
import ./money { Rate, Rise }
import ./reach

// Tea goes from $10.00 to $11.00 on day 10, and its cost from $7.00 to $7.70.
fn preview(deals: [Agreement]) -> List<Line> {
  plan = Increase {
    start: 10,
    products: Set.of([tea().id]),
    rise: Rise { rate: 10 },
    cost_rate: 10,
  }

  book = book_with(saved(deals))
  lines(book, book.increased(plan, 0), plan)
}

fn Line.summary(self) -> Text { "{@customer} {@quantity}+ on {@day}: {@before} to {@after}" }

test "a promise with a minimum shields only the larger orders, and its margin is squeezed" {
  found = preview([deal(:promise, [(5, 8.50)], buyers: :customer(ann.id), last: 10)])
  expect found.map(line => line.summary()) == [
    "Ann 1+ on 10: 10.00 to 11.00",
    "Ann 5+ on 10: 8.50 to 8.50",
    "Bob 1+ on 10: 10.00 to 11.00",
  ]
  expect found[1].margin_before == 17.64 and found[1].margin == 9.41
  expect found[1].is_thin and not found[1].was_thin
  expect reach.by_customer(found).map(it => "{it.raised} {it.shielded} {it.average}")
    == ["1 1 5.41", "1 0 10.00"]
}

test "a promise that ends before the start shields nobody" {
  expect preview([deal(:promise, [(1, 8)], last: 9)]).all(line => line.rises())
}

test "the preview shows a promise that begins after the increase does" {
  found = preview([deal(:promise, [(1, 8.50)], buyers: :customer(ann.id), first: 30, last: 40)])
  expect found.filter(line => line.is_thin).map(line => line.summary())
    == ["Ann 1+ on 30: 8.50 to 8.50"]
}

// A generated book and increase. Tea may be so cheap that two discounts round to one price.
data Trial { sketches: List<Sketch>, list: Few, repriced: Few, floor: Rate, plan: PlanSketch }

fn Trial.book(self) -> Book {
  lists: List<Price> = [10, 0.12, 0.20, 0.31, 7.55, 9.99, 0]
  var book = Book { ..book_with(sketched(@sketches)), margin_floor: @floor }
  edit product = book.products[0]
  product.list.opening = lists[@list]
  product.list.set(@repriced + 2, 12)
  product.cost.set(@repriced, 3)
  book
}

fn Line.is_of(self, order: Order) -> Bool {
  @customer_id == order.customer.id and @product_id == order.product.id
}

fn expect_figures(line: Line, plain: model.Figures, floor: Rate) {
  expect (line.kind, line.before.units, line.after.units) == (plain.kind, plain.before, plain.after)
  expect line.rises() == (plain.after > plain.before)
  expect line.is_shielded() == (plain.after == plain.before and plain.kind is some(:net | :promise))
  expect line.was_thin == (plain.cost_before * 10_000 > plain.before * (10_000 - floor.units))
  expect line.is_thin == (plain.cost_after * 10_000 > plain.after * (10_000 - floor.units))
}

test "the preview agrees with a plain model about every order" (trial: Trial) {
  (book, plan) = (trial.book(), trial.plan.increase())
  found = lines(book, book.increased(plan, 0), plan)
  expect found.all(line => plan.products.has(line.product_id))
  expect Set.of(found.map(it => (it.customer_id, it.product_id, it.quantity, it.day))).size
    == found.size
  for customer in book.customers {
    for product in book.products {
      if not plan.products.has(product.id) { continue }
      for quantity in 1..=8 {
        order = Order { customer, product, quantity, day: plan.start }
        theirs = found.filter(it => it.is_of(order))
        line = theirs.last_where(it => it.day == plan.start and it.quantity <= quantity)
          else panic("a price is left out")
        expect_figures(line, model.figures(book, plan, order), book.margin_floor)
        for day in plan.start + 1..=13 {
          plain = model.figures(book, plan, Order { ..order, day })
          if theirs.first_where(it => it.day == day and it.quantity == quantity) is some(later) {
            expect_figures(later, plain, book.margin_floor)
          } else if plain.kind is some(:net | :promise) {
            expect theirs.any(it => it.kind == plain.kind and it.after.units == plain.after)
          }

          if plain.cost_after * 10_000 > plain.after * (10_000 - book.margin_floor.units) {
            expect theirs.any(it => it.is_thin and it.after.units == plain.after and it.day <= day)
          }
        }
      }
    }
  }
}

test "the map has one square for each customer and picked product, which sums up its prices" (
  trial: Trial,
) {
  (book, plan) = (trial.book(), trial.plan.increase())
  found = lines(book, book.increased(plan, 0), plan)
  rows = reach.by_customer(found)
  expect rows.map(row => row.id) == book.customers.map(customer => customer.id)
  for row in rows {
    theirs = found.filter(it => it.customer_id == row.id)
    counted = theirs.filter(it => not it.is_warning)
    (before, after) = (counted.sum(it => it.before.units), counted.sum(it => it.after.units))
    expect 2 * (row.average.units * before - (after - before) * 10_000).abs() <= before
    expect row.cells.map(cell => cell.line.product_id) == plan.products.keys()
    for cell in row.cells {
      prices = counted.filter(it => it.product_id == cell.line.product_id)
      rising = prices.count(it => it.after > it.before)
      expect cell.line.is_thin
        == theirs.any(it => it.product_id == cell.line.product_id and it.is_thin)
      signed = prices.first_where(it => it.is_thin) else prices[0]
      expect cell.line.is_warning or cell.line == signed
      expect match cell.outcome {
        :raised => rising == prices.size
        :partly => 0 < rising < prices.size
        :promise => rising == 0 and signed.kind == :promise
        :net => rising == 0 and signed.kind == :net
        :unchanged => rising == 0 and not signed.is_shielded()
      }
    }
  }
}

test "warnings are of later thin margins, and the floor changes no price that's counted" (
  trial: Trial,
) {
  (book, plan) = (trial.book(), trial.plan.increase())
  lax = Book { ..book, margin_floor: 0 }
  found = lines(book, book.increased(plan, 0), plan)
  expect found.all(it => not it.is_warning or (it.is_thin and it.day > plan.start))
  expect counted_prices(found) == counted_prices(lines(lax, lax.increased(plan, 0), plan))
}

fn counted_prices(found: [Line]) -> List<Text> {
  found.filter(it => not it.is_warning).map(it => it.summary())
}

test "a break is shown even if only the increase sets its price apart" {
  var book = book_with(saved([deal(:discount, [(1, 3), (100, 5)], buyers: :customer(ann.id))]))
  plan = Increase { start: 10, products: Set.of([tea().id]), rise: Rise { rate: 20 } }
  book.products[0].list.opening = 0.30
  expect lines(book, book.increased(plan, 0), plan).map(line => line.summary())
    == ["Ann 1+ on 10: 0.29 to 0.35", "Ann 100+ on 10: 0.29 to 0.34", "Bob 1+ on 10: 0.30 to 0.36"]
}

test "the price after a shield is for the line's own quantity, and only if the shield ends" {
  found = preview([
    deal(:promise, [(1, 9), (5, 8.50)], buyers: :customer(ann.id), last: 12),
    deal(:net, [(5, 9.50)]),
  ])

  // Ann's third line is the net price that takes over.
  expect found.map(line => line.next)
    == [NextPrice { day: 13, price: 11 }, NextPrice { day: 13, price: 9.50 }, none, none, none]
}
