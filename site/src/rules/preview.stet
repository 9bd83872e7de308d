// Whom an increase would reach, found by pricing the same orders in the book before it and after.
import fields
import ./agreement { Agreement, Kind }
import ./agreements { Agreements }
import ./book { Book }
import ./catalog { Customer, CustomerId, Order, Product, ProductId }
import ./days { Day }
import ./increase { Increase }
import ./money { Percent, Price, Quantity, Rate }
import ./pricing { Quote }
import ./shortlist { Shortlist, is_shortlist }

part lemmas/preview

// What a shielded order costs on the day after its agreement ends, with the increase applied.
pub data NextPrice { day: Day, price: Price }

// One price: a customer's, for a product, from a quantity up.
pub data Line {
  customer_id: CustomerId,
  product_id: ProductId,
  customer: Text,
  product: Text,
  quantity: Quantity,
  day: Day,
  kind: Kind?,
  agreement: Text,
  last_day: Day?,
  before: Price,
  after: Price,
  next: NextPrice?,
  margin_before: Percent?,
  margin: Percent?,
  was_thin: Bool,
  is_thin: Bool,

  // It's here only for a margin that's thin on a later day, so it isn't counted as another price.
  is_warning: Bool,
}

pub Line is fields.Fields

pub fn Line.rises(self) -> Bool { @after > @before }
pub fn Line.is_shielded(self) -> Bool { not @rises() and is_fixed(@kind) }
pub fn Line.counts_as_raised(self) -> Bool { @rises() and not @is_warning }
pub fn Line.counts_as_shielded(self) -> Bool { @is_shielded() and not @is_warning }

fn is_fixed(kind: Kind?) -> Bool { kind == :promise or kind == :net }

// `after` has to be what `Book.increased` made of `before`, so its products are in the same order.
pub fn lines(before: Book, after: Book, plan: Increase) -> List<Line> {
  require after.products.size == before.products.size

  // No customer, product or price is left out, and nor is a margin that's thin on any later day.
  claim if before.turns_into(after, plan) {
    every customer in before.customers { are_complete(result, before, after, plan, customer) }
  }

  // Each line is right about a real customer's order.
  claim every line in result {
    any customer in before.customers { line.is_right(before, after, plan, customer) }
  }

  picked = picked_products(before, after, plan)
  var found = List<Line>()
  for row, customer in before.customers {
    invariant if before.turns_into(after, plan) {
      every done in before.customers[..row] { are_complete(found, before, after, plan, done) }
    }

    found.append(lines_for(before, after, picked, plan, customer))
  }

  found
}

// A product that the increase is on: its position, and its shortlist in each book.
data Picked { at: Size, before: Shortlist, after: Shortlist }

fn picked_products(before: Book, after: Book, plan: Increase) -> List<Picked> {
  require after.products.size == before.products.size
  claim are_picked(result, before, after, plan)

  var found = List<Picked>()
  for at, product in before.products {
    if not plan.products.has(product.id) { continue }
    found.push(Picked {
      at,
      before: Shortlist(before.agreements, product, plan.start),
      after: Shortlist(after.agreements, after.products[at], plan.start),
    })
  }

  found
}

fn lines_for(
  before: Book,
  after: Book,
  picked: [Picked],
  plan: Increase,
  customer: Customer,
) -> List<Line> {
  require after.products.size == before.products.size
  proved require are_picked(picked, before, after, plan)
  claim if before.turns_into(after, plan) { are_complete(result, before, after, plan, customer) }
  claim every line in result { line.is_right(before, after, plan, customer) }

  var found = List<Line>()
  for row, it in picked {
    invariant if before.turns_into(after, plan) {
      every done in picked[..row] {
        Sale.whole(before, after, customer, done.at).is_shown_in(found, plan)
      }
    }

    (was, now) = (it.before.for_customer(customer), it.after.for_customer(customer))
    (product, raised) = (it.before.product, it.after.product)
    sale = Sale { before: was, after: now, customer, product, raised, floor: before.margin_floor }
    theirs = sale.lines(plan)
    proof same_lines(sale, Sale.whole(before, after, customer, it.at), plan, theirs)
    found.append(theirs)
  }

  found
}

// One product's sale to one customer, in both books. `raised` is the product in the later one.
data Sale {
  before: read Agreements,
  after: read Agreements,
  customer: read Customer,
  product: read Product,
  raised: read Product,
  floor: Rate,
}

spec fn Sale.whole(before: Book, after: Book, customer: Customer, at: Int) -> Sale {
  require 0 <= at < before.products.size and at < after.products.size

  Sale {
    before: before.agreements,
    after: after.agreements,
    customer,
    product: before.products[at],
    raised: after.products[at],
    floor: before.margin_floor,
  }
}

fn Sale.order(self, quantity: Quantity, day: Day) -> Order {
  Order { customer: @customer, product: @product, quantity, day }
}

// The agreement behind a quote from before the increase.
fn Sale.source(self, quote: Quote) -> read Agreement? { @before.by_id.get(try quote.source) }

fn Sale.lines(self, plan: Increase) -> List<Line> {
  claim if @follows(plan) { @is_shown_in(result, plan) }
  claim every line in result { line.is_true(self, plan) }

  points = @points_from(plan)
  found = points.map(point => @line(point))
  prove every point in points {
    any line in found {
      line.describes(self, line.quantity, line.day)
        and (line.quantity, line.day, line.is_warning)
          == (point.quantity, point.day, point.is_warning)
        and (line.after, line.is_thin) == (point.now, @is_thin(point))
    }
  }

  found
}

// What a sale costs at one quantity on one day, before the increase and after it.
data Point { quantity: Quantity, day: Day, was: Quote, now: Price, is_warning: Bool = false }

fn Sale.point(self, quantity: Quantity, day: Day) -> Point {
  claim (result.quantity, result.day) == (quantity, day) and result.prices(self, quantity)
  claim not result.is_warning

  order = @order(quantity, day)
  was = pricing.quote(@before, order)
  now = pricing.quote(@after, Order { ..order, product: @raised })
  Point { quantity, day, was, now: now.price }
}

// Two discounts can round to one price until the list price rises, so a break counts if it changes
// the price in either book.
fn Sale.first_points(self, plan: Increase) -> List<Point> {
  claim every it in result { it.day == plan.start and it.prices(self, it.quantity) }
  claim if @follows(plan) {
    every quantity: Quantity { @has_point(result, quantity, plan.start) }
  }

  tried = pricing.breaks(@before, @customer, @product)
  var found = List<Point>()
  for at, quantity in tried {
    invariant every it in found { it.day == plan.start and it.prices(self, it.quantity) }
    invariant at == 0 or (found.last() is some(last) and last.prices(self, tried[at - 1]))
    invariant if @follows(plan) {
      every done in tried[..at] { @has_point(found, done, plan.start) }
    }

    prove if @follows(plan) and at > 0 and tried[at - 1] < quantity {
      found[found.size - 1].prices(self, quantity - 1)
    } by {
      same_since_break(self, plan, plan.start, tried, tried[at - 1], quantity - 1)
    }

    next = @point(quantity, plan.start)
    if found.last() is some(last) and last.was == next.was and last.now == next.now { continue }
    found.push(next)
  }

  prove every quantity: Quantity {
    if @follows(plan) { @has_point(found, quantity, plan.start) }
  } by {
    from = pricing.last_break(tried, quantity)
    same_since_break(self, plan, plan.start, tried, from, quantity)
    if from < quantity {
      same_since_break(self, plan, plan.start, tried, from, quantity - 1)
    }

    prove @has_point(found, from, plan.start)
  }

  found
}

// Each quantity's price on the first day. A fixed price that takes over later is included too,
// since the increase won't reach it, and so is a warning of each price that's thin only later.
fn Sale.points_from(self, plan: Increase) -> List<Point> {
  claim every it in result { it.day >= plan.start and it.prices(self, it.quantity) }
  claim if @follows(plan) {
    every quantity: Quantity { @has_point(result, quantity, plan.start) }
  }

  claim every day: Day {
    if @follows(plan) and day >= plan.start { @has_fixed_prices(result, day) }
  }

  claim every day: Day {
    if @follows(plan) and day >= plan.start { @has_thin_prices(result, day) }
  }

  turns = pricing.turning_days(@before, @customer, @product, plan.start)
  var found = @first_points(plan)
  for at, day in turns {
    invariant every done in turns[..at] { @has_fixed_prices(found, done) }

    @add_fixed_prices(edit found, day)
    @add_warnings(edit found, plan, day)
  }

  prove every day: Day {
    if @follows(plan) and day >= plan.start { @has_fixed_prices(found, day) }
  } by {
    turns_are_enough(self, found, turns, plan.start, day)
  }

  prove every day: Day {
    if @follows(plan) and day >= plan.start { @has_thin_prices(found, day) }
  } by {
    turns_show_every_margin(self, plan, found, turns, day)
  }

  found
}

fn Sale.add_fixed_prices(self, edit found: List<Point>, day: Day) {
  claim every it in old found { found.has(it) }
  claim every it in found {
    (old found).has(it) or (it.day == day and it.prices(self, it.quantity))
  }

  claim @has_fixed_prices(found, day)

  steps = pricing.steps(@before, @customer, @product, day)
  for at, step in steps {
    invariant every done in steps[..at] { has_if_fixed(found, @before, done.quote) }

    is_new = found.all(seen => seen.is_warning or seen.was != step.quote)
    if is_new and is_fixed(@source(step.quote)?.kind) { found.push(@point(step.quantity, day)) }
  }
}

fn Sale.add_warnings(self, edit found: List<Point>, plan: Increase, day: Day) {
  proved require day >= plan.start
  claim every it in old found { found.has(it) }
  claim every it in found {
    (old found).has(it) or (it.day == day and it.prices(self, it.quantity))
  }

  claim if @follows(plan) { @has_thin_prices(found, day) }

  tried = pricing.breaks(@before, @customer, @product)
  for at, quantity in tried {
    invariant every done in tried[..at] { @has_if_thin(found, done, day) }

    next = @point(quantity, day)
    if @is_thin(next) and not found.any(seen => seen.stands_for(next) and @is_thin(seen)) {
      found.push(Point { ..next, is_warning: true })
    }
  }

  prove every quantity: Quantity {
    if @follows(plan) { @has_if_thin(found, quantity, day) }
  } by {
    same_since_break(self, plan, day, tried, pricing.last_break(tried, quantity), quantity)
    prove @has_if_thin(found, pricing.last_break(tried, quantity), day)
  }
}

fn Point.stands_for(self, other: Point) -> Bool {
  @was == other.was and @now == other.now and @day <= other.day and @quantity <= other.quantity
}

fn Sale.is_thin(self, point: Point) -> Bool {
  money.is_thin(point.now, @raised.cost.on(point.day), @floor)
}

fn Sale.next_price(self, point: Point) -> NextPrice? {
  source = try @source(point.was)
  if not is_fixed(source.kind) or point.now > point.was.price { return none }
  day = try source.period.day_after()
  order = Order { ..@order(point.quantity, day), product: @raised }
  NextPrice { day, price: pricing.quote(@after, order).price }
}

fn Sale.line(self, point: Point) -> Line {
  claim result.quantity == point.quantity and result.day == point.day
  claim (result.after, result.is_thin, result.is_warning)
    == (point.now, @is_thin(point), point.is_warning)
  claim every quantity: Quantity {
    if point.prices(self, quantity) { result.describes(self, quantity, point.day) }
  }

  (was, now) = (point.was.price, point.now)
  (old_cost, new_cost) = (@product.cost.on(point.day), @raised.cost.on(point.day))
  source = @source(point.was)
  Line {
    customer_id: @customer.id,
    product_id: @product.id,
    customer: @customer.name,
    product: @product.name,
    quantity: point.quantity,
    day: point.day,
    kind: source?.kind,
    agreement: source?.name else "List price",
    last_day: source?.agreed_last_day(),
    before: was,
    after: now,
    next: @next_price(point),
    margin_before: money.margin(was, old_cost),
    margin: money.margin(now, new_cost),
    was_thin: money.is_thin(was, old_cost, @floor),
    is_thin: @is_thin(point),
    is_warning: point.is_warning,
  }
}

spec fn are_complete(
  found: [Line],
  before: Book,
  after: Book,
  plan: Increase,
  customer: Customer,
) -> Bool {
  require after.products.size == before.products.size

  every at in 0..before.products.size {
    Sale.whole(before, after, customer, at).is_shown_in(found, plan)
  }
}

spec fn Line.is_right(self, before: Book, after: Book, plan: Increase, customer: Customer) -> Bool {
  require after.products.size == before.products.size

  plan.products.has(@product_id) and @day >= plan.start and any at in 0..before.products.size {
    @describes(Sale.whole(before, after, customer, at), @quantity, @day)
  }
}

spec fn Sale.is_shown_in(self, found: [Line], plan: Increase) -> Bool {
  not plan.products.has(@product.id) or every quantity: Quantity {
    @has_line(found, quantity, plan.start)
      and (every day: Day { day < plan.start or @has_line_if_fixed(found, quantity, day) })
      and every day: Day { day < plan.start or @has_line_if_thin(found, quantity, day) }
  }
}

// The order's line may begin at a smaller quantity, but only if one unit fewer has that line too.
spec fn Sale.has_line(self, found: [Line], quantity: Quantity, day: Day) -> Bool {
  any line in found {
    line.describes(self, quantity, day)
      and not line.is_warning
      and (line.quantity == quantity
        or (line.quantity < quantity and line.describes(self, quantity - 1, day)))
  }
}

// A fixed price is listed once, however many days it lasts.
spec fn Sale.has_line_if_fixed(self, found: [Line], quantity: Quantity, day: Day) -> Bool {
  not is_fixed_price(@before, @old_quote(quantity, day)) or any line in found {
    line.describes(self, line.quantity, line.day)
      and not line.is_warning
      and @old_quote(line.quantity, line.day) == @old_quote(quantity, day)
  }
}

// A thin price is listed as thin, by that day and from that quantity at the latest.
spec fn Sale.has_line_if_thin(self, found: [Line], quantity: Quantity, day: Day) -> Bool {
  price = @new_price(quantity, day)
  not money.is_thin(price, @raised.cost.on(day), @floor) or any line in found {
    line.describes(self, line.quantity, line.day)
      and line.is_thin
      and line.after == price
      and @old_quote(line.quantity, line.day) == @old_quote(quantity, day)
      and line.day <= day
      and line.quantity <= quantity
  }
}

// Whether all that a line says is true of an order of this quantity on this day.
spec fn Line.describes(self, sale: Sale, quantity: Quantity, day: Day) -> Bool {
  opaque

  was = sale.old_quote(quantity, day)
  now = sale.new_price(quantity, day)
  (old_cost, new_cost) = (sale.product.cost.on(day), sale.raised.cost.on(day))
  (@customer_id, @customer) == (sale.customer.id, sale.customer.name)
    and (@product_id, @product) == (sale.product.id, sale.product.name)
    and (@day, @before, @after) == (day, was.price, now)
    and pricing.credits(sale.before, sale.order(quantity, day), @kind, @agreement, @last_day)
    and @rises() == (now > was.price)
    and @is_shielded() == (now <= was.price and is_fixed_price(sale.before, was))
    and @has_right_next_price(sale, was)
    and @margin_before == money.margin(was.price, old_cost)
    and @margin == money.margin(now, new_cost)
    and @was_thin == money.is_thin(was.price, old_cost, sale.floor)
    and @is_thin == money.is_thin(now, new_cost, sale.floor)
}

spec fn Line.has_right_next_price(self, sale: Sale, was: Quote) -> Bool {
  if not @is_shielded() { return @next is none }
  id = was.source else return @next is none
  last = sale.before.by_id.get(id)?.period.last else return @next is none
  day = Day.of(last + 1) else return @next is none
  @next == NextPrice { day, price: sale.new_price(@quantity, day) }
}

spec fn is_fixed_price(all: Agreements, quote: Quote) -> Bool {
  quote.source is some(id) and all.by_id.get(id) is some(one) and one.kind != :discount
}

spec fn Sale.old_quote(self, quantity: Quantity, day: Day) -> Quote {
  pricing.quote(@before, Order { customer: @customer, product: @product, quantity, day })
}

spec fn Sale.new_price(self, quantity: Quantity, day: Day) -> Price {
  pricing.quote(@after, Order { customer: @customer, product: @raised, quantity, day }).price
}
