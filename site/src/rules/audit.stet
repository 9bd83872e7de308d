// The checks that look over every customer's prices for something that needs attention.
import ./agreement { AgreementId }
import ./agreements { Agreements }
import ./book { Book }
import ./catalog { Customer, CustomerId, Order, Product, ProductId }
import ./cliffs { Cliff }
import ./days { Day }
import ./money { Price, Quantity, Rate }
import ./pricing { Quote }

pub const notice_days = 60

pub type Trouble =
  | cliff(Cliff)
  | thin(cost: Price)
  | overpaying(better: Quote)
  | ending(last: Day, next: Quote)

pub data Finding {
  customer: CustomerId,
  product: ProductId,
  quantity: Quantity,
  quote: Quote,
  trouble: Trouble,
}

pub fn findings(book: Book, day: Day) -> List<Finding> {
  book.customers.flat_map(customer => {
    book.products.flat_map(
      product => examine(book.agreements, customer, product, day, book.margin_floor)
    )
  })
}

fn examine(
  all: Agreements,
  customer: Customer,
  product: Product,
  day: Day,
  floor: Rate,
) -> List<Finding> {
  var troubles =
    cliffs.find(all, customer, product, day).map(cliff => (cliff.quantity, Trouble.cliff(cliff)))
  for step in pricing.steps(all, customer, product, day) {
    order = Order { customer, product, quantity: step.quantity, day }
    if money.is_thin(step.quote.price, order.cost(), floor) {
      troubles.push((step.quantity, :thin(order.cost())))
    }

    if ending(all, order, step.quote) is some(trouble) { troubles.push((step.quantity, trouble)) }
  }

  // A better price may begin at a break that's outranked, and so isn't among the steps.
  for quantity in pricing.breaks(all, customer, product) {
    better = better_quote(all, Order { customer, product, quantity, day }) else continue
    troubles.push((quantity, :overpaying(better)))
    break
  }

  troubles.map(((quantity, trouble)) => {
    quote = pricing.quote(all, Order { customer, product, quantity, day })
    Finding { customer: customer.id, product: product.id, quantity, quote, trouble }
  })
}

fn ending(all: Agreements, order: Order, quote: Quote) -> Trouble? {
  source = try all.by_id.get(try quote.source)
  last = try source.period.last
  if source.kind != :promise or last - order.day > notice_days { return none }
  :ending(last, pricing.quote(all, Order { ..order, day: try source.period.day_after() }))
}

// The lowest price that the list or an outranked agreement would give, if it beats the real one.
fn better_quote(all: Agreements, order: Order) -> Quote? {
  var lowest = Quote { price: order.list_price(), source: none }
  for id, one in all.by_id {
    if one.covers(order) and one.price(order) < lowest.price {
      lowest = Quote { price: one.price(order), source: id }
    }
  }

  if lowest.price < pricing.quote(all, order).price { lowest } else { none }
}
