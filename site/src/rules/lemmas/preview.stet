// What's known of a sale's points, on the way to its lines.
part of preview

spec fn Sale.follows(self, plan: Increase) -> Bool {
  plan.turns_agreements_into(@before.agreements, @after.agreements)
    and plan.turns_product_into(@product, @raised)
}

spec fn are_by_product(found: [Deals?], before: Book, after: Book, plan: Increase) -> Bool {
  found.size == before.products.size
    and every at, deals in found { are_on_product(deals, before, after, plan, at) }
}

spec fn are_on_product(found: Deals?, before: Book, after: Book, plan: Increase, at: Int) -> Bool {
  product = before.products.get(at) else return false
  raised = after.products.get(at) else return false
  deals = found else return not plan.products.has(product.id)
  plan.products.has(product.id)
    and deals.before.are_still_on(before.agreements, product, plan.start)
    and deals.after.are_still_on(after.agreements, raised, plan.start)
}

spec fn Deals.are_for(self, sale: Sale, start: Day) -> Bool {
  @before.are_still_for(sale.before.agreements, sale.customer, sale.product, start)
    and @after.are_still_for(sale.after.agreements, sale.customer, sale.raised, start)
}

spec fn Deals.suffice(self, sale: Sale, from: Day) -> Bool {
  @before.stand_for(sale.before.agreements, sale.customer, sale.product, from)
    and @after.stand_for(sale.after.agreements, sale.customer, sale.raised, from)
}

proof fn same_among_fewer(sale: Sale, deals: Deals, quantity: Quantity, day: Day) {
  spec order = sale.order(quantity, day)
  spec later = Order { ..order, product: sale.raised }

  claim if deals.suffice(sale, day) {
    pricing.quote(deals.before, order) == sale.old_quote(quantity, day)
      and pricing.quote(deals.after, later).price == sale.new_price(quantity, day)
  }

  if not deals.suffice(sale, day) { return }
  pricing.same_among_fewer(sale.before.agreements, deals.before, order, day)
  pricing.same_among_fewer(sale.after.agreements, deals.after, later, day)
}

spec fn Point.prices(self, sale: Sale, quantity: Quantity) -> Bool {
  @was == sale.old_quote(quantity, @day) and @now == sale.new_price(quantity, @day)
}

spec fn Sale.has_point(self, found: [Point], quantity: Quantity, day: Day) -> Bool {
  any it in found {
    it.day == day
      and not it.is_warning
      and it.prices(self, quantity)
      and (it.quantity == quantity or (it.quantity < quantity and it.prices(self, quantity - 1)))
  }
}

spec fn Sale.has_fixed_prices(self, found: [Point], day: Day) -> Bool {
  every quantity: Quantity { has_if_fixed(found, @before, @old_quote(quantity, day)) }
}

spec fn has_if_fixed(found: [Point], book: Book, quote: Quote) -> Bool {
  not is_fixed_price(book, quote) or any it in found { it.was == quote and not it.is_warning }
}

spec fn Sale.has_thin_prices(self, found: [Point], day: Day) -> Bool {
  every quantity: Quantity { @has_if_thin(found, quantity, day) }
}

spec fn Sale.has_if_thin(self, found: [Point], quantity: Quantity, day: Day) -> Bool {
  point = Point { quantity, day, was: @old_quote(quantity, day), now: @new_price(quantity, day) }
  not @is_thin(point) or any it in found { it.stands_for(point) and @is_thin(it) }
}

// The old book's breaks are enough for both books, since an increase adds none.
proof fn same_since_break(
  sale: Sale,
  deals: Deals,
  plan: Increase,
  day: Day,
  breaks: [Quantity],
  from: Quantity,
  to: Quantity,
) {
  require sale.follows(plan) and deals.are_for(sale, plan.start) and day >= plan.start
  require pricing.has_every_tier(breaks, deals.before, sale.customer, sale.product)
  require from <= to and every other in breaks { other <= from or other > to }
  claim sale.old_quote(to, day) == sale.old_quote(from, day)
  claim sale.new_price(to, day) == sale.new_price(from, day)

  (before, after) = (sale.before.agreements, sale.after.agreements)
  order = sale.order(to, day)
  increase.adds_no_break(plan, before, after, sale.customer, sale.product, sale.raised, breaks)
  same_among_fewer(sale, deals, from, day)
  same_among_fewer(sale, deals, to, day)
  pricing.same_since_break(deals.before, order, breaks, from)
  pricing.same_since_break(deals.after, Order { ..order, product: sale.raised }, breaks, from)
}

proof fn turns_are_enough(sale: Sale, found: [Point], turns: [Day], start: Day, day: Day) {
  require pricing.has_every_turn(turns, sale.before.agreements, sale.customer, sale.product, start)
  require start <= day and sale.has_fixed_prices(found, start)
  require every turn in turns { sale.has_fixed_prices(found, turn) }
  claim sale.has_fixed_prices(found, day)

  prove every quantity: Quantity {
    has_if_fixed(found, sale.before, sale.old_quote(quantity, day))
  } by {
    pricing.same_since_turn(sale.before.agreements, sale.order(quantity, day), turns, start)
  }
}

spec fn Sale.turns_only_on(self, turns: [Day], start: Day) -> Bool {
  pricing.has_every_turn(turns, @before.agreements, @customer, @product, start)
    and @product.list.changes_only_on(turns, start)
    and @product.cost.changes_only_on(turns, start)
}

// The old book's turns are enough for both books, since an increase adds none after its start.
proof fn same_since_turn(sale: Sale, plan: Increase, turns: [Day], quantity: Quantity, day: Day) {
  require sale.follows(plan) and sale.turns_only_on(turns, plan.start) and plan.start <= day

  spec turn = pricing.last_turn(turns, plan.start, day)

  claim sale.old_quote(quantity, day) == sale.old_quote(quantity, turn)
  claim sale.new_price(quantity, day) == sale.new_price(quantity, turn)
  claim sale.raised.cost.on(day) == sale.raised.cost.on(turn)

  (before, after) = (sale.before.agreements, sale.after.agreements)
  prove sale.product.list.on(day) == sale.product.list.on(turn)
  prove sale.product.cost.on(day) == sale.product.cost.on(turn)
  prove sale.raised.list.on(day) == sale.raised.list.on(turn)
  pricing.same_since_turn(before, sale.order(quantity, day), turns, plan.start)
  increase.prices_follow(plan, before, after, sale.order(quantity, day), sale.raised)
  increase.prices_follow(plan, before, after, sale.order(quantity, turn), sale.raised)
}

proof fn turns_show_every_margin(
  sale: Sale,
  plan: Increase,
  found: [Point],
  turns: [Day],
  day: Day,
) {
  require sale.follows(plan) and sale.turns_only_on(turns, plan.start) and plan.start <= day
  require every quantity: Quantity { sale.has_point(found, quantity, plan.start) }
  require every turn in turns { sale.has_thin_prices(found, turn) }
  claim sale.has_thin_prices(found, day)

  prove every quantity: Quantity { sale.has_if_thin(found, quantity, day) } by {
    same_since_turn(sale, plan, turns, quantity, day)
    prove sale.has_point(found, quantity, plan.start)
    prove sale.has_if_thin(found, quantity, pricing.last_turn(turns, plan.start, day))
  }
}
