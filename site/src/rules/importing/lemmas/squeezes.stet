// Why a sale's shortlist is enough to find its squeezes, and an unchanged product has none.
part of squeezes

spec fn Sale.narrows(self, whole: Sale) -> Bool {
  identical(self, Sale { ..whole, before: @before, after: @after })
    and is_shortlist(@before, whole.before, @customer, @was else @now, @day)
    and is_shortlist(@after, whole.after, @customer, @now, @day)
}

proof fn same_squeezes(sale: Sale, whole: Sale) {
  require sale.narrows(whole)
  claim every quantity: Quantity { are_alike(sale, whole, quantity) }

  prove every quantity: Quantity { are_alike(sale, whole, quantity) } by {
    (was, now) = (sale.order(sale.was else sale.now, quantity), sale.order(sale.now, quantity))
    shortlist.same_quote(sale.before, whole.before, was, sale.day)
    shortlist.same_quote(sale.after, whole.after, now, sale.day)
  }
}

spec fn are_alike(one: Sale, other: Sale, quantity: Quantity) -> Bool {
  one.price(quantity) == other.price(quantity)
    and one.turns_thin(quantity) == other.turns_thin(quantity)
}

proof fn same_product_is_no_thinner(book: Book, was: Product, now: Product, day: Day) {
  require was == now
  claim every customer in book.customers {
    every quantity: Quantity {
      not Sale.whole(book, customer, was, now, day).turns_thin(quantity)
    }
  }

  prove was.cost.last_change(day) == now.cost.last_change(day)
  prove was.list.on(day) == now.list.on(day) and was.cost.on(day) == now.cost.on(day)
  prove every customer in book.customers {
    every quantity: Quantity {
      not Sale.whole(book, customer, was, now, day).turns_thin(quantity)
    }
  } by {
    order = Order { customer, product: was, quantity, day }
    prove book.agreements.winner(order) == book.agreements.winner(Order { ..order, product: now })
    prove quote(book.agreements, order) == quote(book.agreements, Order { ..order, product: now })
  }
}
