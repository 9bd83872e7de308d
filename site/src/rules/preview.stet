// Whom an increase would reach, found by pricing the same orders in the book before it and after.
import fields
import ./agreement { Kind }
import ./book { Book }
import ./catalog { Customer, CustomerId, Order, Product, ProductId }
import ./days { Day }
import ./increase { Increase }
import ./money { Percent, Price, Quantity }
import ./pricing { Step }

// One price: a customer's, for a product, from a quantity up.
pub data Line {
  customer_id: CustomerId,
  product_id: ProductId,
  customer: Text,
  product: Text,
  quantity: Quantity,
  day: Day,
  kind: Kind?,
  agreement: Text,
  last_day: Day?,
  before: Price,
  after: Price,
  margin_before: Percent?,
  margin: Percent?,
  was_thin: Bool,
  is_thin: Bool,
}

pub Line is fields.Fields

pub fn Line.rises(self) -> Bool { @after > @before }
pub fn Line.is_shielded(self) -> Bool { not @rises() and is_fixed(@kind) }

fn is_fixed(kind: Kind?) -> Bool { kind == :promise or kind == :net }

// `after` has to be what `Book.increased` made of `before`, so its products are in the same order.
pub fn lines(before: Book, after: Book, plan: Increase) -> List<Line> {
  var found = List<Line>()
  for customer in before.customers {
    for at, product in before.products {
      if not plan.products.has(product.id) { continue }
      for (day, step) in prices_from(before, customer, product, plan.start) {
        order = Order { customer, product, quantity: step.quantity, day }
        found.push(compare(before, order, after, Order { ..order, product: after.products[at] }))
      }
    }
  }

  found
}

// Each quantity's price on the first day. A fixed price that takes over later is included too,
// since the increase won't reach it, though higher costs will.
fn prices_from(book: Book, customer: Customer, product: Product, start: Day) -> List<(Day, Step)> {
  var found = pricing.steps(book.agreements, customer, product, start).map(step => (start, step))
  for day in pricing.turning_days(book.agreements, customer, product, start) {
    for step in pricing.steps(book.agreements, customer, product, day) {
      is_new = found.all(((_, seen)) => seen.quote != step.quote)
      if is_new and is_fixed(book.agreement(step.quote.source)?.kind) { found.push((day, step)) }
    }
  }

  found
}

fn compare(before: Book, order: Order, after: Book, later: Order) -> Line {
  was = pricing.quote(before.agreements, order)
  now = pricing.quote(after.agreements, later)
  source = before.agreement(was.source)
  Line {
    customer_id: order.customer.id,
    product_id: order.product.id,
    customer: order.customer.name,
    product: order.product.name,
    quantity: order.quantity,
    day: order.day,
    kind: source?.kind,
    agreement: source?.name else "List price",
    last_day: source?.period.last,
    before: was.price,
    after: now.price,
    margin_before: money.margin(was.price, order.cost()),
    margin: money.margin(now.price, later.cost()),
    was_thin: money.is_thin(was.price, order.cost(), before.margin_floor),
    is_thin: money.is_thin(now.price, later.cost(), before.margin_floor),
  }
}
