// Why what's found among a sale's shortlist holds for the whole book.
part of audit

spec fn Sale.narrows(self, whole: Sale) -> Bool {
  identical(self, Sale { ..whole, all: @all })
    and is_shortlist(@all, whole.all, @customer, @product, @day)
}

proof fn same_findings(sale: Sale, whole: Sale, found: [Finding]) {
  require sale.narrows(whole)
  require are_complete(found, sale) and every it in found { it.is_true(sale) }
  claim are_complete(found, whole) and every it in found { it.is_true(whole) }

  prove every it in found { it.is_true(whole) } by { still_true(sale, whole, it) }
  prove every check: Check {
    every quantity: Quantity { reports(found, check, whole, quantity) }
  } by {
    still_reported(sale, whole, found, check, quantity)
  }
}

proof fn same_trouble(sale: Sale, whole: Sale, quantity: Quantity) {
  require sale.narrows(whole)

  spec order = whole.order(quantity)
  spec paid = pricing.quote(whole.all, order)

  claim pricing.quote(sale.all, order) == paid
  claim cliffs.is_cliff(sale.all, order) == cliffs.is_cliff(whole.all, order)
  claim overpays(sale.all, order) == overpays(whole.all, order)
  claim ends_soon(sale.all, paid, sale.day) == ends_soon(whole.all, paid, sale.day)

  shortlist.same_quote(sale.all, whole.all, order, sale.day)
  if quantity > 1 {
    shortlist.same_quote(sale.all, whole.all, whole.order(quantity - 1), sale.day)
  }

  prove every id, one in whole.all.by_id { not one.covers(order) or sale.all.by_id.get(id) == one }
}

proof fn still_reported(
  sale: Sale,
  whole: Sale,
  found: [Finding],
  check: Check,
  quantity: Quantity,
) {
  require sale.narrows(whole) and reports(found, check, sale, quantity)
  claim reports(found, check, whole, quantity)

  same_trouble(sale, whole, quantity)
}

proof fn still_true(sale: Sale, whole: Sale, it: Finding) {
  require sale.narrows(whole) and it.is_true(sale)
  claim it.is_true(whole)

  same_trouble(sale, whole, it.quantity)
  if it.quantity > 1 { same_trouble(sale, whole, it.quantity - 1) }
  if it.trouble is :ending(last, _) and Day.of(last + 1) is some(day) {
    shortlist.same_quote(sale.all, whole.all, Order { ..whole.order(it.quantity), day }, sale.day)
  }
}
