// Why what's found among one sale's own agreements holds for the whole book.
part of audit

proof fn same_trouble(sale: Sale, fewer: Agreements, quantity: Quantity) {
  require fewer.stand_for(sale.all, sale.customer, sale.product, sale.day)

  spec order = sale.order(quantity)
  spec paid = pricing.quote(sale.all, order)

  claim pricing.quote(fewer, order) == paid
  claim cliffs.is_cliff(fewer, order) == cliffs.is_cliff(sale.all, order)
  claim overpays(fewer, order) == overpays(sale.all, order)
  claim ends_soon(fewer, paid, sale.day) == ends_soon(sale.all, paid, sale.day)

  pricing.same_among_fewer(sale.all, fewer, order, sale.day)
  if quantity > 1 {
    pricing.same_among_fewer(sale.all, fewer, sale.order(quantity - 1), sale.day)
  }

  prove every id, one in sale.all.by_id { not one.covers(order) or fewer.by_id.get(id) == one }
}

proof fn reported_among_all(
  sale: Sale,
  fewer: Agreements,
  found: [Finding],
  check: Check,
  quantity: Quantity,
) {
  require fewer.stand_for(sale.all, sale.customer, sale.product, sale.day)
  require reports(found, check, Sale { ..sale, all: fewer }, quantity)
  claim reports(found, check, sale, quantity)

  same_trouble(sale, fewer, quantity)
}

proof fn true_among_all(sale: Sale, fewer: Agreements, it: Finding) {
  require fewer.stand_for(sale.all, sale.customer, sale.product, sale.day)
  require it.is_true(Sale { ..sale, all: fewer })
  claim it.is_true(sale)

  same_trouble(sale, fewer, it.quantity)
  if it.quantity > 1 { same_trouble(sale, fewer, it.quantity - 1) }
  if it.trouble is :ending(last, _) and Day.of(last + 1) is some(day) {
    pricing.same_among_fewer(sale.all, fewer, Order { ..sale.order(it.quantity), day }, sale.day)
  }
}
