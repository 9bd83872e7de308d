// What's known of a sale's points, on the way to its lines.
part of preview

spec fn Sale.follows(self, plan: Increase) -> Bool {
  plan.turns_agreements_into(@before.agreements, @after.agreements)
    and plan.turns_product_into(@product, @raised)
}

spec fn Point.prices(self, sale: Sale, quantity: Quantity) -> Bool {
  @was == sale.old_quote(quantity, @day) and @now == sale.new_price(quantity, @day)
}

spec fn Sale.has_point(self, found: [Point], quantity: Quantity, day: Day) -> Bool {
  any it in found {
    it.day == day
      and it.prices(self, quantity)
      and (it.quantity == quantity or (it.quantity < quantity and it.prices(self, quantity - 1)))
  }
}

spec fn Sale.has_fixed_prices(self, found: [Point], day: Day) -> Bool {
  every quantity: Quantity { has_if_fixed(found, @before, @old_quote(quantity, day)) }
}

spec fn has_if_fixed(found: [Point], book: Book, quote: Quote) -> Bool {
  not is_fixed_price(book, quote) or any it in found { it.was == quote }
}

// The old book's breaks are enough for both books, since an increase adds none.
proof fn same_since_break(
  sale: Sale,
  plan: Increase,
  breaks: [Quantity],
  from: Quantity,
  to: Quantity,
) {
  require sale.follows(plan)
  require pricing.has_every_tier(breaks, sale.before.agreements, sale.customer, sale.product)
  require from <= to and every other in breaks { other <= from or other > to }
  claim sale.old_quote(to, plan.start) == sale.old_quote(from, plan.start)
  claim sale.new_price(to, plan.start) == sale.new_price(from, plan.start)

  (before, after) = (sale.before.agreements, sale.after.agreements)
  order = sale.order(to, plan.start)
  increase.adds_no_break(plan, before, after, sale.customer, sale.product, sale.raised, breaks)
  pricing.same_since_break(before, order, breaks, from)
  pricing.same_since_break(after, Order { ..order, product: sale.raised }, breaks, from)
}

proof fn turns_are_enough(sale: Sale, found: [Point], turns: [Day], start: Day, day: Day) {
  require pricing.has_every_turn(turns, sale.before.agreements, sale.customer, sale.product, start)
  require start <= day and sale.has_fixed_prices(found, start)
  require every turn in turns { sale.has_fixed_prices(found, turn) }
  claim sale.has_fixed_prices(found, day)

  prove every quantity: Quantity {
    has_if_fixed(found, sale.before, sale.old_quote(quantity, day))
  } by {
    pricing.same_since_turn(sale.before.agreements, sale.order(quantity, day), turns, start)
  }
}
