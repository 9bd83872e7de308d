// Why a sale's shortlists, and a few points among its orders, are enough to find its lines.
part of preview

spec fn are_picked(found: [Picked], before: Book, after: Book, plan: Increase) -> Bool {
  (every it in found { it.is_from(before, after, plan) }) and every at, product in before.products {
    not plan.products.has(product.id) or any it in found { it.at == at }
  }
}

spec fn Picked.is_from(self, before: Book, after: Book, plan: Increase) -> Bool {
  product = before.products.get(@at) else return false
  raised = after.products.get(@at) else return false
  plan.products.has(product.id)
    and identical(@before.product, product)
    and identical(@after.product, raised)
    and @before.is_from(before.agreements, plan.start)
    and @after.is_from(after.agreements, plan.start)
}

spec fn Sale.narrows(self, whole: Sale, start: Day) -> Bool {
  identical(self, Sale { ..whole, before: @before, after: @after })
    and is_shortlist(@before, whole.before, @customer, @product, start)
    and is_shortlist(@after, whole.after, @customer, @raised, start)
}

spec fn Line.is_true(self, sale: Sale, plan: Increase) -> Bool {
  @day >= plan.start and @describes(sale, @quantity, @day)
}

spec fn Sale.is_raised_by(self, plan: Increase) -> Bool {
  plan.turns_agreements_into(@before, @after) and plan.turns_product_into(@product, @raised)
}

// All that the search needs of `is_raised_by`. Unlike that, this is still true among shortlists,
// which leave out a net price that the increase has ended.
spec fn Sale.follows(self, plan: Increase) -> Bool {
  plan.turns_product_into(@product, @raised) and every day: Day {
    every quantity: Quantity { day < plan.start or @is_repriced(plan, quantity, day) }
  }
}

spec fn Sale.is_repriced(self, plan: Increase, quantity: Quantity, day: Day) -> Bool {
  opaque

  order = @order(quantity, day)
  plan.reprices(@before, order, @after, Order { ..order, product: @raised })
}

proof fn same_lines(sale: Sale, whole: Sale, plan: Increase, found: [Line]) {
  require sale.narrows(whole, plan.start)
  require every line in found { line.is_true(sale, plan) }
  require not sale.follows(plan) or sale.is_shown_in(found, plan)
  claim every line in found { line.is_true(whole, plan) }
  claim if whole.is_raised_by(plan) { whole.is_shown_in(found, plan) }

  prove every line in found { line.is_true(whole, plan) } by {
    still_describes(sale, whole, plan.start, line, line.quantity, line.day)
  }

  if not whole.is_raised_by(plan) { return }
  prove every day: Day {
    every quantity: Quantity { day < plan.start or sale.is_repriced(plan, quantity, day) }
  } by {
    if day >= plan.start { still_repriced(sale, whole, plan, quantity, day) }
  }

  if not plan.products.has(sale.product.id) { return }
  prove every day: Day {
    every quantity: Quantity {
      day < plan.start
        or (whole.has_line_if_fixed(found, quantity, day)
          and whole.has_line_if_thin(found, quantity, day))
    }
  } by {
    if day >= plan.start { still_listed(sale, whole, plan, found, quantity, day) }
  }

  prove every quantity: Quantity { whole.has_line(found, quantity, plan.start) } by {
    still_has_line(sale, whole, plan.start, found, quantity)
  }
}

proof fn same_prices(sale: Sale, whole: Sale, start: Day, quantity: Quantity, day: Day) {
  require sale.narrows(whole, start) and day >= start

  spec was = whole.old_quote(quantity, day)

  claim sale.old_quote(quantity, day) == was
  claim sale.new_price(quantity, day) == whole.new_price(quantity, day)
  claim if was.source is some(id) { sale.before.by_id.get(id) == whole.before.by_id.get(id) }

  order = whole.order(quantity, day)
  shortlist.same_quote(sale.before, whole.before, order, start)
  shortlist.same_quote(sale.after, whole.after, Order { ..order, product: sale.raised }, start)
}

proof fn still_repriced(sale: Sale, whole: Sale, plan: Increase, quantity: Quantity, day: Day) {
  require sale.narrows(whole, plan.start) and whole.is_raised_by(plan) and day >= plan.start
  claim sale.is_repriced(plan, quantity, day)

  order = whole.order(quantity, day)
  increase.prices_follow(plan, whole.before, whole.after, order, whole.raised)
  shortlist.same_quote(sale.before, whole.before, order, plan.start)
  shortlist.same_quote(sale.after, whole.after, Order { ..order, product: sale.raised }, plan.start)
}

proof fn still_describes(
  sale: Sale,
  whole: Sale,
  start: Day,
  line: Line,
  quantity: Quantity,
  day: Day,
) {
  require sale.narrows(whole, start) and day >= start
  claim if line.describes(sale, quantity, day) { line.describes(whole, quantity, day) }

  if not line.describes(sale, quantity, day) { return }
  same_prices(sale, whole, start, quantity, day)
  if line.next is some(next) { same_prices(sale, whole, start, line.quantity, next.day) }
}

proof fn still_has_line(sale: Sale, whole: Sale, start: Day, found: [Line], quantity: Quantity) {
  require sale.narrows(whole, start) and sale.has_line(found, quantity, start)
  claim whole.has_line(found, quantity, start)

  prove every line in found {
    (not line.describes(sale, quantity, start) or line.describes(whole, quantity, start))
      and (quantity == 1
        or not line.describes(sale, quantity - 1, start)
        or line.describes(whole, quantity - 1, start))
  } by {
    still_describes(sale, whole, start, line, quantity, start)
    if quantity > 1 {
      still_describes(sale, whole, start, line, quantity - 1, start)
    }
  }
}

proof fn still_listed(
  sale: Sale,
  whole: Sale,
  plan: Increase,
  found: [Line],
  quantity: Quantity,
  day: Day,
) {
  require sale.narrows(whole, plan.start) and day >= plan.start
  require every line in found { line.is_true(whole, plan) }
  require sale.has_line_if_fixed(found, quantity, day)
  require sale.has_line_if_thin(found, quantity, day)
  claim whole.has_line_if_fixed(found, quantity, day)
  claim whole.has_line_if_thin(found, quantity, day)

  same_prices(sale, whole, plan.start, quantity, day)
  prove every line in found {
    sale.old_quote(line.quantity, line.day) == whole.old_quote(line.quantity, line.day)
  } by {
    same_prices(sale, whole, plan.start, line.quantity, line.day)
  }
}

spec fn Point.prices(self, sale: Sale, quantity: Quantity) -> Bool {
  @was == sale.old_quote(quantity, @day) and @now == sale.new_price(quantity, @day)
}

spec fn Sale.has_point(self, found: [Point], quantity: Quantity, day: Day) -> Bool {
  any it in found {
    it.day == day
      and not it.is_warning
      and it.prices(self, quantity)
      and (it.quantity == quantity or (it.quantity < quantity and it.prices(self, quantity - 1)))
  }
}

spec fn Sale.has_fixed_prices(self, found: [Point], day: Day) -> Bool {
  every quantity: Quantity { has_if_fixed(found, @before, @old_quote(quantity, day)) }
}

spec fn has_if_fixed(found: [Point], all: Agreements, quote: Quote) -> Bool {
  not is_fixed_price(all, quote) or any it in found { it.was == quote and not it.is_warning }
}

spec fn Sale.has_thin_prices(self, found: [Point], day: Day) -> Bool {
  every quantity: Quantity { @has_if_thin(found, quantity, day) }
}

spec fn Sale.has_if_thin(self, found: [Point], quantity: Quantity, day: Day) -> Bool {
  point = Point { quantity, day, was: @old_quote(quantity, day), now: @new_price(quantity, day) }
  not @is_thin(point) or any it in found { it.stands_for(point) and @is_thin(it) }
}

// The old book's breaks are enough for both books, since an increase adds none.
proof fn same_since_break(
  sale: Sale,
  plan: Increase,
  day: Day,
  breaks: [Quantity],
  from: Quantity,
  to: Quantity,
) {
  require sale.follows(plan) and day >= plan.start
  require pricing.has_every_tier(breaks, sale.before, sale.customer, sale.product)
  require from <= to and every other in breaks { other <= from or other > to }
  claim sale.old_quote(to, day) == sale.old_quote(from, day)
  claim sale.new_price(to, day) == sale.new_price(from, day)

  order = sale.order(to, day)
  pricing.same_since_break(sale.before, order, breaks, from)
  pricing.same_since_break(sale.before, Order { ..order, product: sale.raised }, breaks, from)
  prove sale.is_repriced(plan, from, day) and sale.is_repriced(plan, to, day)
}

proof fn turns_are_enough(sale: Sale, found: [Point], turns: [Day], start: Day, day: Day) {
  require pricing.has_every_turn(turns, sale.before, sale.customer, sale.product, start)
  require start <= day and sale.has_fixed_prices(found, start)
  require every turn in turns { sale.has_fixed_prices(found, turn) }
  claim sale.has_fixed_prices(found, day)

  prove every quantity: Quantity {
    has_if_fixed(found, sale.before, sale.old_quote(quantity, day))
  } by {
    pricing.same_since_turn(sale.before, sale.order(quantity, day), turns, start)
  }
}

spec fn Sale.turns_only_on(self, turns: [Day], start: Day) -> Bool {
  pricing.has_every_turn(turns, @before, @customer, @product, start)
    and @product.list.changes_only_on(turns, start)
    and @product.cost.changes_only_on(turns, start)
}

// The old book's turns are enough for both books, since an increase adds none after its start.
proof fn same_since_turn(sale: Sale, plan: Increase, turns: [Day], quantity: Quantity, day: Day) {
  require sale.follows(plan) and sale.turns_only_on(turns, plan.start) and plan.start <= day

  spec turn = pricing.last_turn(turns, plan.start, day)

  claim sale.old_quote(quantity, day) == sale.old_quote(quantity, turn)
  claim sale.new_price(quantity, day) == sale.new_price(quantity, turn)
  claim sale.raised.cost.on(day) == sale.raised.cost.on(turn)

  prove sale.product.list.on(day) == sale.product.list.on(turn)
  prove sale.product.cost.on(day) == sale.product.cost.on(turn)
  prove sale.raised.list.on(day) == sale.raised.list.on(turn)
  pricing.same_since_turn(sale.before, sale.order(quantity, day), turns, plan.start)
  prove sale.is_repriced(plan, quantity, day) and sale.is_repriced(plan, quantity, turn)
}

proof fn turns_show_every_margin(
  sale: Sale,
  plan: Increase,
  found: [Point],
  turns: [Day],
  day: Day,
) {
  require sale.follows(plan) and sale.turns_only_on(turns, plan.start) and plan.start <= day
  require every quantity: Quantity { sale.has_point(found, quantity, plan.start) }
  require every turn in turns { sale.has_thin_prices(found, turn) }
  claim sale.has_thin_prices(found, day)

  prove every quantity: Quantity { sale.has_if_thin(found, quantity, day) } by {
    same_since_turn(sale, plan, turns, quantity, day)
    prove sale.has_point(found, quantity, plan.start)
    prove sale.has_if_thin(found, quantity, pricing.last_turn(turns, plan.start, day))
  }
}
