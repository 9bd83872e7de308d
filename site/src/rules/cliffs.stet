// A cliff is a quantity at which a whole order costs less than it would with one unit fewer.
import ./agreements { Agreements }
import ./catalog { Customer, Order, Product }
import ./days { Day }
import ./money { Quantity, Usd }
import ./pricing { Quote, quote }

// `below` is the quote for one unit fewer.
pub data Cliff { key quantity: Quantity, below: Quote, at: Quote }

pub fn Cliff.total(self) -> Usd { @at.price * @quantity }
pub fn Cliff.total_below(self) -> Usd { @below.price * (@quantity - 1) }
pub fn Cliff.drop(self) -> Usd { @total_below() - @total() }

pub fn find(all: Agreements, customer: Customer, product: Product, day: Day) -> List<Cliff> {
  // Every cliff is found, and nothing else is, though only a few quantities are tried.
  claim every quantity: Quantity {
    is_cliff(all, Order { customer, product, quantity, day })
      == result.any(cliff => cliff.quantity == quantity)
  }

  tried = pricing.breaks(all, customer, product)
  prove every quantity: Quantity {
    tried.has(quantity) or not is_cliff(all, Order { customer, product, quantity, day })
  } by {
    cliffs_are_at_tiers(all, Order { customer, product, quantity, day })
  }

  tried.filter_map(quantity => cliff_at(all, Order { customer, product, quantity, day }))
}

fn cliff_at(all: Agreements, order: Order) -> Cliff? {
  claim (result is not none) == is_cliff(all, order)
  claim if result is some(cliff) { cliff.quantity == order.quantity }

  smaller = Order { ..order, quantity: try Quantity.of(order.quantity - 1) }
  cliff = Cliff { quantity: order.quantity, below: quote(all, smaller), at: quote(all, order) }
  if cliff.drop() > 0 { cliff } else { none }
}

spec fn total(all: Agreements, order: Order) -> Int {
  quote(all, order).price.units * order.quantity
}

spec fn is_cliff(all: Agreements, order: Order) -> Bool {
  order.quantity > 1
    and total(all, order) < total(all, Order { ..order, quantity: order.quantity - 1 })
}

proof fn cliffs_are_at_tiers(all: Agreements, order: Order) {
  spec is_at_tier = any _, one in all.by_id {
    one.is_for(order.customer, order.product)
      and any tier in one.tiers { tier.quantity == order.quantity }
  }

  claim is_at_tier or not is_cliff(all, order)

  if is_at_tier or order.quantity == 1 { return }
  smaller = Order { ..order, quantity: order.quantity - 1 }
  prove every _, one in all.by_id { one.covers(order) == one.covers(smaller) }
  prove all.winner(order) == all.winner(smaller)
  if all.winner(order) is some(id) and all.by_id.get(id) is some(best) {
    prove best.tier_for(order.quantity) == best.tier_for(smaller.quantity)
  }

  prove quote(all, order).price == quote(all, smaller).price
}
