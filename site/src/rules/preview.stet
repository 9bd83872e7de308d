// Whom an increase would reach, found by pricing the same orders in the book before it and after.
import fields
import ./agreement { Kind }
import ./book { Book }
import ./catalog { Customer, CustomerId, Order, Product, ProductId }
import ./days { Day }
import ./increase { Increase }
import ./money { Percent, Price, Quantity }
import ./pricing { Quote }

// One price: a customer's, for a product, from a quantity up.
pub data Line {
  customer_id: CustomerId,
  product_id: ProductId,
  customer: Text,
  product: Text,
  quantity: Quantity,
  day: Day,
  kind: Kind?,
  agreement: Text,
  last_day: Day?,
  before: Price,
  after: Price,
  margin_before: Percent?,
  margin: Percent?,
  was_thin: Bool,
  is_thin: Bool,
}

pub Line is fields.Fields

pub fn Line.rises(self) -> Bool { @after > @before }
pub fn Line.is_shielded(self) -> Bool { not @rises() and is_fixed(@kind) }

fn is_fixed(kind: Kind?) -> Bool { kind == :promise or kind == :net }

// `after` has to be what `Book.increased` made of `before`, so its products are in the same order.
pub fn lines(before: Book, after: Book, plan: Increase) -> List<Line> {
  var found = List<Line>()
  for customer in before.customers {
    for at, product in before.products {
      if not plan.products.has(product.id) { continue }
      sale = Sale { before, after, customer, product, raised: after.products[at] }
      for point in sale.points_from(plan.start) { found.push(sale.line(point)) }
    }
  }

  found
}

// One product's sale to one customer, in both books. `raised` is the product in the later one.
data Sale {
  before: read Book,
  after: read Book,
  customer: read Customer,
  product: read Product,
  raised: read Product,
}

// What a sale costs at one quantity on one day, before the increase and after it.
data Point { quantity: Quantity, day: Day, was: Quote, now: Price }

fn Sale.point(self, quantity: Quantity, day: Day) -> Point {
  order = Order { customer: @customer, product: @product, quantity, day }
  was = pricing.quote(@before.agreements, order)
  now = pricing.quote(@after.agreements, Order { ..order, product: @raised })
  Point { quantity, day, was, now: now.price }
}

// Two discounts can round to one price until the list price rises, so a break counts if it changes
// the price in either book.
fn Sale.points_on(self, day: Day) -> List<Point> {
  var found = List<Point>()
  for quantity in pricing.breaks(@before.agreements, @customer, @product) {
    next = @point(quantity, day)
    if found.last() is some(last) and last.was == next.was and last.now == next.now { continue }
    found.push(next)
  }

  found
}

// Each quantity's price on the first day. A fixed price that takes over later is included too,
// since the increase won't reach it, though higher costs will.
fn Sale.points_from(self, start: Day) -> List<Point> {
  var found = @points_on(start)
  for day in pricing.turning_days(@before.agreements, @customer, @product, start) {
    for step in pricing.steps(@before.agreements, @customer, @product, day) {
      is_new = found.all(seen => seen.was != step.quote)
      if is_new and is_fixed(@before.agreement(step.quote.source)?.kind) {
        found.push(@point(step.quantity, day))
      }
    }
  }

  found
}

fn Sale.line(self, point: Point) -> Line {
  (was, now) = (point.was.price, point.now)
  (old_cost, new_cost) = (@product.cost.on(point.day), @raised.cost.on(point.day))
  source = @before.agreement(point.was.source)
  Line {
    customer_id: @customer.id,
    product_id: @product.id,
    customer: @customer.name,
    product: @product.name,
    quantity: point.quantity,
    day: point.day,
    kind: source?.kind,
    agreement: source?.name else "List price",
    last_day: source?.period.last,
    before: was,
    after: now,
    margin_before: money.margin(was, old_cost),
    margin: money.margin(now, new_cost),
    was_thin: money.is_thin(was, old_cost, @before.margin_floor),
    is_thin: money.is_thin(now, new_cost, @before.margin_floor),
  }
}
