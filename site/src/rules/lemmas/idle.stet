// Why trying a few orders, among a shortlist, is enough to see whether an agreement ever wins.
part of idle

proof fn same_wins(
  fewer: Agreements,
  all: Agreements,
  id: AgreementId,
  customer: Customer,
  product: Product,
  from: Day,
) {
  require is_shortlist(fewer, all, customer, product, from)
  claim wins_some_order(fewer, id, customer, product, from)
    == wins_some_order(all, id, customer, product, from)

  prove every quantity: Quantity {
    every day: Day {
      day < from
        or fewer.winner(Order { customer, product, quantity, day })
          == all.winner(Order { customer, product, quantity, day })
    }
  } by {
    if day >= from {
      // What's left out covers none of these orders.
      shortlist.same_quote(fewer, all, Order { customer, product, quantity, day }, from)
    }
  }
}

spec fn are_openings(
  days: [Day],
  all: Agreements,
  customer: Customer,
  product: Product,
  start: Int,
) -> Bool {
  days.any(day => day == start) and days.all(day => day >= start) and every _, rival in all.by_id {
    if rival.is_for(customer, product) and rival.period.day_after() is some(day) {
      day <= start or days.has(day)
    } else {
      true
    }
  }
}

proof fn trials_are_enough(
  all: Agreements,
  id: AgreementId,
  one: Agreement,
  order: Order,
  from: Day,
  days: [Day],
) {
  require all.by_id.get(id) == one
  require are_openings(days, all, order.customer, order.product, max(from, one.period.first))
  claim if order.day >= from and all.winner(order) == id {
    any day in days {
      all.winner(Order { ..order, quantity: one.minimum(), day }) == id
    }
  }

  if order.day < from or all.winner(order) != id { return }
  latest = days.filter(day => day <= order.day).max() else never
  trial = Order { ..order, quantity: one.minimum(), day: latest }
  prove one.covers(trial)
  prove every _, rival in all.by_id { rival.covers(order) or not rival.covers(trial) }
}
