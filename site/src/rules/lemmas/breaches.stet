// Why trying a few of a sale's orders, among its shortlists, is enough to find its first breach.
part of breaches

spec fn has_changes(changed: [Agreement], before: Agreements, after: Agreements) -> Bool {
  has_lacking(changed, before, after) and has_lacking(changed, after, before)
}

spec fn has_lacking(found: [Agreement], all: Agreements, other: Agreements) -> Bool {
  every id, one in all.by_id {
    one.kind != :promise or other.by_id.get(id) == one or found.has(one)
  }
}

proof fn same_promises_are_kept(sale: Sale, changed: [Agreement], today: Day) {
  require has_changes(changed, sale.before, sale.after) and sale.customer == sale.moved
  require every one in changed { not one.is_for(sale.customer, sale.product) }
  claim sale.is_kept_until(none, today)

  prove every day: Day {
    every quantity: Quantity { not sale.is_breached(quantity, day) }
  } by {
    order = sale.order(quantity, day)
    if is_promised(sale.before, order) {
      prove quote(sale.after, order) == quote(sale.before, order)
    }
  }
}

spec fn Sale.breaks_only_at(self, quantities: [Quantity]) -> Bool {
  quantities.has(1)
    and pricing.has_every_tier(quantities, @before, @customer, @product)
    and pricing.has_every_tier(quantities, @after, @moved, @product)
}

proof fn same_since_break(sale: Sale, breaks: [Quantity], quantity: Quantity, day: Day) {
  require sale.breaks_only_at(breaks)

  spec from = pricing.last_break(breaks, quantity)

  claim breaks.has(from) and sale.is_breached(quantity, day) == sale.is_breached(from, day)

  order = sale.order(quantity, day)
  pricing.same_since_break(sale.before, order, breaks, from)
  pricing.same_since_break(sale.after, Order { ..order, customer: sale.moved }, breaks, from)
}

spec fn Sale.turns_only_on(self, days: [Day], today: Day) -> Bool {
  pricing.has_every_turn(days, @before, @customer, @product, today)
    and pricing.has_every_turn(days, @after, @moved, @product, today)
    and @product.list.changes_only_on(days, today)
}

proof fn same_since_turn(sale: Sale, turns: [Day], today: Day, quantity: Quantity, day: Day) {
  require sale.turns_only_on(turns, today) and today <= day

  spec turn = pricing.last_turn(turns, today, day)

  claim sale.is_breached(quantity, day) == sale.is_breached(quantity, turn)

  order = sale.order(quantity, day)
  prove sale.product.list.on(day) == sale.product.list.on(turn)
  pricing.same_since_turn(sale.before, order, turns, today)
  pricing.same_since_turn(sale.after, Order { ..order, customer: sale.moved }, turns, today)
}

spec fn Sale.narrows(self, whole: Sale, today: Day) -> Bool {
  identical(self, Sale { ..whole, before: @before, after: @after })
    and is_shortlist(@before, whole.before, @customer, @product, today)
    and is_shortlist(@after, whole.after, @moved, @product, today)
}

proof fn same_breaches(sale: Sale, whole: Sale, today: Day) {
  require sale.narrows(whole, today)
  claim every day: Day {
    every quantity: Quantity { day < today or are_alike(whole, sale, quantity, day) }
  }

  prove every day: Day {
    every quantity: Quantity { day < today or are_alike(whole, sale, quantity, day) }
  } by {
    if day >= today {
      order = whole.order(quantity, day)
      shortlist.same_quote(sale.before, whole.before, order, today)
      shortlist.same_quote(sale.after, whole.after, Order { ..order, customer: sale.moved }, today)
    }
  }
}

spec fn are_alike(sale: Sale, other: Sale, quantity: Quantity, day: Day) -> Bool {
  order = sale.order(quantity, day)
  moved = Order { ..order, customer: sale.moved }
  quote(sale.before, order) == quote(other.before, order)
    and quote(sale.after, moved) == quote(other.after, moved)
    and sale.is_breached(quantity, day) == other.is_breached(quantity, day)
}
