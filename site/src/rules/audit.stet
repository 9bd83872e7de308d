// The checks that look over every customer's prices for something that needs attention.
import ./agreement { AgreementId }
import ./agreements { Agreements }
import ./book { Book }
import ./catalog { Customer, CustomerId, Order, Product, ProductId }
import ./cliffs { Cliff }
import ./days { Day }
import ./money { Price, Quantity, Rate }
import ./pricing { Quote }
import ./saved_view { Check }
import ./shortlist { Shortlist, is_shortlist }

part lemmas/audit

pub const notice_days = 60

pub type Trouble =
  | cliff(Cliff)
  | thin(cost: Price)
  | overpaying(better: Quote)
  | ending(last: Day, next: Quote)

pub data Finding {
  customer: CustomerId,
  product: ProductId,
  quantity: Quantity,
  quote: Quote,
  trouble: Trouble,
}

pub fn Finding.check(self) -> Check {
  match @trouble {
    :cliff(_) => :cliffs
    :thin(_) => :thin
    :overpaying(_) => :overpaying
    :ending(_, _) => :ending
  }
}

// One product's sale to one customer on one day, at any quantity.
data Sale {
  all: read Agreements,
  floor: Rate,
  customer: read Customer,
  product: read Product,
  day: Day,
}

spec fn Sale.whole(book: Book, customer: Customer, product: Product, day: Day) -> Sale {
  Sale { all: book.agreements, floor: book.margin_floor, customer, product, day }
}

fn Sale.order(self, quantity: Quantity) -> Order {
  Order { customer: @customer, product: @product, quantity, day: @day }
}

pub fn findings(book: Book, day: Day) -> List<Finding> {
  // No order's trouble is left out.
  claim every customer in book.customers {
    every product in book.products {
      are_complete(result, Sale.whole(book, customer, product, day))
    }
  }

  // Nothing is made up.
  claim every it in result {
    any customer in book.customers {
      any product in book.products { it.is_true(Sale.whole(book, customer, product, day)) }
    }
  }

  shortlists = book.products.map(product => Shortlist(book.agreements, product, day))
  var found = List<Finding>()
  for row, customer in book.customers {
    invariant every done in book.customers[..row] {
      every list in shortlists {
        are_complete(found, Sale.whole(book, done, list.product, day))
      }
    }

    found.append(for_customer(book, shortlists, customer, day))
  }

  found
}

fn for_customer(
  book: Book,
  shortlists: [Shortlist],
  customer: Customer,
  day: Day,
) -> List<Finding> {
  proved require every list in shortlists { list.is_from(book.agreements, day) }
  claim every list in shortlists {
    are_complete(result, Sale.whole(book, customer, list.product, day))
  }

  claim every it in result {
    any list in shortlists { it.is_true(Sale.whole(book, customer, list.product, day)) }
  }

  var found = List<Finding>()
  for list in shortlists {
    fewer = list.for_customer(customer)
    sale = Sale { all: fewer, floor: book.margin_floor, customer, product: list.product, day }
    theirs = examine(sale)
    proof same_findings(sale, Sale.whole(book, customer, list.product, day), theirs)
    found.append(theirs)
  }

  found
}

fn examine(sale: Sale) -> List<Finding> {
  claim are_complete(result, sale)
  claim every it in result { it.is_true(sale) }

  var found = at_cliffs(sale)
  found.append(at_steps(sale))
  if first_overpayment(sale) is some(it) { found.push(it) }
  found
}

fn at_cliffs(sale: Sale) -> List<Finding> {
  claim every it in result { it.is_true(sale) }
  claim every quantity: Quantity { reports(result, :cliffs, sale, quantity) }

  all = sale.all
  cliffs.find(all, sale.customer, sale.product, sale.day)
    .map(cliff => { finding(all, sale.order(cliff.quantity), :cliff(cliff)) })
}

fn at_steps(sale: Sale) -> List<Finding> {
  claim every it in result { it.is_true(sale) }
  claim every quantity: Quantity { reports(result, :thin, sale, quantity) }
  claim every quantity: Quantity { reports(result, :ending, sale, quantity) }

  all = sale.all
  var found = List<Finding>()
  steps = pricing.steps(all, sale.customer, sale.product, sale.day)
  for at, step in steps {
    invariant every done in steps[..at] {
      reports(found, :thin, sale, done.quantity) and reports(found, :ending, sale, done.quantity)
    }

    order = sale.order(step.quantity)
    if money.is_thin(step.quote.price, order.cost(), sale.floor) {
      found.push(finding(all, order, :thin(order.cost())))
    }

    if ending(all, order, step.quote) is some(trouble) { found.push(finding(all, order, trouble)) }
  }

  prove every quantity: Quantity {
    reports(found, :thin, sale, quantity) and reports(found, :ending, sale, quantity)
  } by {
    prove pricing.has_step(steps, all, sale.order(quantity))
  }

  found
}

// A better price may begin at a break that's outranked, and so isn't among the steps.
fn first_overpayment(sale: Sale) -> Finding? {
  claim if result is some(it) { it.trouble is :overpaying(_) and it.is_true(sale) }
  claim every quantity: Quantity {
    result is not none or not overpays(sale.all, sale.order(quantity))
  }

  all = sale.all
  tried = pricing.breaks(all, sale.customer, sale.product)
  for at, quantity in tried {
    invariant every done in tried[..at] { not overpays(all, sale.order(done)) }

    order = sale.order(quantity)
    if better_quote(all, order) is some(better) { return finding(all, order, :overpaying(better)) }
  }

  prove every quantity: Quantity { not overpays(all, sale.order(quantity)) } by {
    pricing.same_since_break(all, sale.order(quantity), tried, pricing.last_break(tried, quantity))
    prove not overpays(all, sale.order(pricing.last_break(tried, quantity)))
  }

  none
}

fn finding(all: Agreements, order: Order, trouble: Trouble) -> Finding {
  (customer, product) = (order.customer.id, order.product.id)
  Finding { customer, product, quantity: order.quantity, quote: pricing.quote(all, order), trouble }
}

fn ending(all: Agreements, order: Order, quote: Quote) -> Trouble? {
  claim (result is none) == (ends_soon(all, quote, order.day) is none)
  claim if result is some(trouble) {
    trouble is :ending(last, next) and is_ending(all, order, quote, last, next)
  }

  source = try all.by_id.get(try quote.source)
  last = try source.period.last
  if source.kind != :promise or last - order.day > notice_days { return none }
  :ending(last, pricing.quote(all, Order { ..order, day: try source.period.day_after() }))
}

// The lowest price that the list or an outranked agreement would give, if it beats the real one.
fn better_quote(all: Agreements, order: Order) -> Quote? {
  claim (result is not none) == overpays(all, order)
  claim if result is some(better) { is_better_offer(better, all, order) }

  var lowest = Quote { price: order.list_price(), source: none }
  for id, one in all.by_id {
    invariant is_offer(lowest, all, order) and lowest.price <= order.list_price()
    invariant every other_id, other in all.by_id {
      _rest.has(other_id) or not other.covers(order) or lowest.price <= other.price(order)
    }

    if one.covers(order) and one.price(order) < lowest.price {
      lowest = Quote { price: one.price(order), source: id }
    }
  }

  if lowest.price < pricing.quote(all, order).price { lowest } else { none }
}

spec fn are_complete(found: [Finding], sale: Sale) -> Bool {
  every check: Check {
    every quantity: Quantity { reports(found, check, sale, quantity) }
  }
}

spec fn reports(found: [Finding], check: Check, sale: Sale, quantity: Quantity) -> Bool {
  (all, order) = (sale.all, sale.order(quantity))
  not has_trouble(check, all, order, sale.floor)
    or any it in found { it.stands_for(check, all, order) }
}

spec fn has_trouble(check: Check, all: Agreements, order: Order, floor: Rate) -> Bool {
  match check {
    :idle => false  // That's about an agreement, and not an order.
    :cliffs => cliffs.is_cliff(all, order)
    :thin => money.is_thin(pricing.quote(all, order).price, order.cost(), floor)
    :overpaying => overpays(all, order)
    :ending => ends_soon(all, pricing.quote(all, order), order.day) is not none
  }
}

// There's a finding for each cliff, one for each price that's thin or ending, and one for each
// customer and product that overpays.
spec fn Finding.stands_for(self, check: Check, all: Agreements, order: Order) -> Bool {
  @is_about(order) and @check() == check and match check {
    :cliffs => @quantity == order.quantity
    :overpaying => true
    else => @quantity <= order.quantity and @quote == pricing.quote(all, order)
  }
}

spec fn Finding.is_true(self, sale: Sale) -> Bool {
  (all, order) = (sale.all, sale.order(@quantity))
  @is_about(order) and @quote == pricing.quote(all, order) and match @trouble {
    :cliff(cliff) => cliffs.is_cliff(all, order)
      and cliff.quantity == @quantity
      and cliff.has_right_totals(all, order)
    :thin(cost) => cost == order.cost() and money.is_thin(@quote.price, cost, sale.floor)
    :overpaying(better) => is_better_offer(better, all, order)
    :ending(last, next) => is_ending(all, order, @quote, last, next)
  }
}

spec fn Finding.is_about(self, order: Order) -> Bool {
  @customer == order.customer.id and @product == order.product.id
}

// The last day of the promise behind a quote, if that's within 60 days. One that lasts as long as
// the calendar never ends.
spec fn ends_soon(all: Agreements, quote: Quote, today: Day) -> Day? {
  one = try all.by_id.get(try quote.source)
  last = try one.period.last
  if one.kind == :promise and last <= today + 60 and Day.of(last + 1) is not none {
    last
  } else {
    none
  }
}

spec fn is_ending(all: Agreements, order: Order, quote: Quote, last: Day, next: Quote) -> Bool {
  day = Day.of(last + 1) else return false
  ends_soon(all, quote, order.day) == last and next == pricing.quote(all, Order { ..order, day })
}

spec fn overpays(all: Agreements, order: Order) -> Bool {
  paid = pricing.quote(all, order).price
  order.list_price() < paid
    or any _, one in all.by_id { one.covers(order) and one.price(order) < paid }
}

spec fn is_better_offer(offer: Quote, all: Agreements, order: Order) -> Bool {
  is_offer(offer, all, order) and offer.price < pricing.quote(all, order).price
}

spec fn is_offer(offer: Quote, all: Agreements, order: Order) -> Bool {
  id = offer.source else return offer.price == order.list_price()
  all.by_id.get(id) is some(one) and one.covers(order) and one.price(order) == offer.price
}
