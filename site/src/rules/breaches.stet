// Finds the promised orders that a change to the agreements, or to a customer's group, makes
// dearer.
import ./agreement { Agreement }
import ./agreements { Agreements }
import ./book { Book }
import ./catalog { Customer, CustomerId, Order, Product, ProductId }
import ./days { Day }
import ./increase { is_promised }
import ./money { Price, Quantity }
import ./pricing { Quote, quote }
import ./shortlist { Shortlist, is_shortlist }

part lemmas/breaches

// An order that a promise covers, and the higher price that it would get.
pub data Breach {
  customer: CustomerId,
  product: ProductId,
  quantity: Quantity,
  day: Day,
  promised: Quote,
  price: Price,
}

pub data Breaches { earliest: Breach, other_customers: Int }

// `after` has the same products as `before`, and the same customers in the same order.
pub fn find(before: Book, after: Book, today: Day) -> Breaches? {
  require after.customers.size == before.customers.size

  spec hit = range_list(0, before.customers.size).count(at => is_hit(before, after, at, today))

  claim if result is some(found) { found.other_customers == hit - 1 } else { hit == 0 }
  claim if result is some(found) {
    any at in 0..before.customers.size { found.earliest.is_true_for(before, after, at, today) }
  }

  // No promised order is dearer on an earlier day, or on any day if nothing is found.
  claim every at in 0..before.customers.size {
    every product in before.products {
      Sale.whole(before, after, at, product).is_kept_until(result?.earliest.day, today)
    }
  }

  changed = changed_promises(before.agreements, after.agreements)
  var first: Breach? = none, count = 0
  for at in 0..before.customers.size {
    invariant count == range_list(0, at).count(done => is_hit(before, after, done, today))
    invariant (first is none) == (count == 0)
    invariant every done in 0..at {
      every product in before.products {
        Sale.whole(before, after, done, product).is_kept_until(first?.day, today)
      }
    }

    theirs = first_for(before, after, at, changed, today)
    if theirs is not none { count += 1 }
    first = earlier(first, theirs)
  }

  Breaches { earliest: try first, other_customers: count - 1 }
}

// The promises that are in just one of the two.
fn changed_promises(before: Agreements, after: Agreements) -> List<Agreement> {
  claim has_changes(result, before, after)

  promises_lacking(before, after) + promises_lacking(after, before)
}

fn promises_lacking(all: Agreements, other: Agreements) -> List<Agreement> {
  claim has_lacking(result, all, other)

  all.by_id.filter((id, one) => one.kind == :promise and other.by_id.get(id) != one).values()
}

fn first_for(before: Book, after: Book, at: Int, changed: [Agreement], today: Day) -> Breach? {
  require 0 <= at < before.customers.size and at < after.customers.size
  proved require has_changes(changed, before.agreements, after.agreements)
  claim (result is not none) == is_hit(before, after, at, today)
  claim if result is some(it) { it.is_true_for(before, after, at, today) }
  claim every product in before.products {
    Sale.whole(before, after, at, product).is_kept_until(result?.day, today)
  }

  var first: Breach? = none
  for product in before.products {
    first = earlier(first, first_on(before, after, at, product, changed, today))
  }

  first
}

fn first_on(
  before: Book,
  after: Book,
  at: Int,
  product: Product,
  changed: [Agreement],
  today: Day,
) -> Breach? {
  require 0 <= at < before.customers.size and at < after.customers.size
  proved require has_changes(changed, before.agreements, after.agreements)

  spec whole = Sale.whole(before, after, at, product)

  claim if result is some(it) { it.day >= today and it.is_true(whole) }
  claim whole.is_kept_until(result?.day, today)

  // This runs at each key in an editor, and few sales are touched by any one change.
  (customer, moved) = (before.customers[at], after.customers[at])
  if customer == moved and not changed.any(one => one.is_for(customer, product)) {
    proof same_promises_are_kept(whole, changed, today)
    return none
  }

  // An import can touch every sale at once. These shortlists serve just the one sale, so taking out
  // the customer's own agreements wouldn't pay.
  was = Shortlist(before.agreements, product, today)
  now = Shortlist(after.agreements, product, today)
  sale = Sale { before: was.agreements, after: now.agreements, customer, moved, product }
  proof same_breaches(sale, whole, today)
  sale.search(today)
}

fn earlier(one: Breach?, other: Breach?) -> Breach? {
  if (other else return one).day < (one else return other).day { other } else { one }
}

// One product's sale to one customer, in both books. `moved` is the customer in the later one.
data Sale {
  before: read Agreements,
  after: read Agreements,
  customer: read Customer,
  moved: read Customer,
  product: read Product,
}

spec fn Sale.whole(before: Book, after: Book, at: Int, product: Product) -> Sale {
  require 0 <= at < before.customers.size and at < after.customers.size

  Sale {
    before: before.agreements,
    after: after.agreements,
    customer: before.customers[at],
    moved: after.customers[at],
    product,
  }
}

fn Sale.order(self, quantity: Quantity, day: Day) -> Order {
  Order { customer: @customer, product: @product, quantity, day }
}

fn Sale.search(self, today: Day) -> Breach? {
  claim if result is some(it) { it.day >= today and it.is_true(self) }
  claim @is_kept_until(result?.day, today)

  (quantities, days) = (@breaks(), @turns(today))
  var first: Breach? = none
  for at, day in days {
    invariant every done in days[..at] {
      (first is some(it) and it.day <= done)
        or every quantity: Quantity { not @is_breached(quantity, done) }
    }

    first = earlier(first, @smallest_breach(quantities, day))
  }

  prove every day: Day {
    every quantity: Quantity {
      day < today or (first is some(it) and it.day <= day) or not @is_breached(quantity, day)
    }
  } by {
    if day >= today { same_since_turn(self, days, today, quantity, day) }
  }

  first
}

fn Sale.breaks(self) -> List<Quantity> {
  claim @breaks_only_at(result)

  Set.of(pricing.breaks(@before, @customer, @product) + pricing.breaks(@after, @moved, @product))
    .keys()
}

fn Sale.turns(self, today: Day) -> List<Day> {
  claim @turns_only_on(result, today) and result.has(today) and every day in result { day >= today }

  later = pricing.turning_days(@before, @customer, @product, today)
    + pricing.turning_days(@after, @moved, @product, today)
  Set.of(later + [today]).keys()
}

fn Sale.smallest_breach(self, quantities: [Quantity], day: Day) -> Breach? {
  proved require @breaks_only_at(quantities)
  claim if result is some(it) { it.day == day and it.is_true(self) }
  claim every quantity: Quantity { result is not none or not @is_breached(quantity, day) }

  smallest = quantities.filter_map(quantity => @breach(quantity, day)).min_by(it => it.quantity)

  prove every quantity: Quantity { smallest is not none or not @is_breached(quantity, day) } by {
    same_since_break(self, quantities, quantity, day)
  }

  smallest
}

fn Sale.breach(self, quantity: Quantity, day: Day) -> Breach? {
  claim (result is not none) == @is_breached(quantity, day)
  claim if result is some(it) { it.day == day and it.is_true(self) }

  order = @order(quantity, day)
  promised = quote(@before, order)
  if @before.by_id.get(try promised.source)?.kind != :promise { return none }
  price = quote(@after, Order { ..order, customer: @moved }).price
  if price <= promised.price { return none }
  Breach { customer: @customer.id, product: @product.id, quantity, day, promised, price }
}

// A promise covers this order, and it would cost more.
spec fn Sale.is_breached(self, quantity: Quantity, day: Day) -> Bool {
  order = Order { customer: @customer, product: @product, quantity, day }
  is_promised(@before, order)
    and quote(@after, Order { ..order, customer: @moved }).price > quote(@before, order).price
}

spec fn Sale.is_kept_until(self, end: Day?, today: Day) -> Bool {
  every day: Day {
    every quantity: Quantity {
      day < today or (end is some(first) and first <= day) or not @is_breached(quantity, day)
    }
  }
}

spec fn is_hit(before: Book, after: Book, at: Int, today: Day) -> Bool {
  opaque

  0 <= at < before.customers.size and at < after.customers.size and any product in before.products {
    not Sale.whole(before, after, at, product).is_kept_until(none, today)
  }
}

spec fn Breach.is_true(self, sale: Sale) -> Bool {
  order = sale.order(@quantity, @day)
  (@customer, @product) == (sale.customer.id, sale.product.id)
    and sale.is_breached(@quantity, @day)
    and @promised == quote(sale.before, order)
    and @price == quote(sale.after, Order { ..order, customer: sale.moved }).price
}

spec fn Breach.is_true_for(self, before: Book, after: Book, at: Int, today: Day) -> Bool {
  require 0 <= at < before.customers.size and at < after.customers.size

  @day >= today
    and any product in before.products { @is_true(Sale.whole(before, after, at, product)) }
}
