// A cliff is a quantity at which a whole order costs less than it would with one unit fewer.
import ./agreements { Agreements }
import ./catalog { Customer, Order, Product }
import ./days { Day }
import ./money { Quantity, Usd }
import ./pricing { Quote, quote }

// `below` is the quote for one unit fewer.
pub data Cliff { key quantity: Quantity, below: Quote, at: Quote }

pub fn Cliff.total(self) -> Usd { @at.price * @quantity }
pub fn Cliff.total_below(self) -> Usd { @below.price * (@quantity - 1) }
pub fn Cliff.drop(self) -> Usd { @total_below() - @total() }

pub fn find(all: Agreements, customer: Customer, product: Product, day: Day) -> List<Cliff> {
  // Every cliff is found, and nothing else is, though only a few quantities are tried.
  claim every quantity: Quantity {
    is_cliff(all, Order { customer, product, quantity, day })
      == result.any(cliff => cliff.quantity == quantity)
  }

  claim every cliff in result {
    cliff.has_right_totals(all, Order { customer, product, quantity: cliff.quantity, day })
  }

  tried = pricing.breaks(all, customer, product)
  prove every quantity: Quantity {
    tried.has(quantity) or not is_cliff(all, Order { customer, product, quantity, day })
  } by {
    if not tried.has(quantity) {
      pricing.same_since_break(all, Order { customer, product, quantity, day }, tried, quantity - 1)
    }
  }

  tried.filter_map(quantity => cliff_at(all, Order { customer, product, quantity, day }))
}

fn cliff_at(all: Agreements, order: Order) -> Cliff? {
  claim (result is not none) == is_cliff(all, order)
  claim if result is some(cliff) {
    cliff.quantity == order.quantity and cliff.has_right_totals(all, order)
  }

  smaller = Order { ..order, quantity: try Quantity.of(order.quantity - 1) }
  cliff = Cliff { quantity: order.quantity, below: quote(all, smaller), at: quote(all, order) }
  if cliff.drop() > 0 { cliff } else { none }
}

spec fn total(all: Agreements, order: Order) -> Int {
  quote(all, order).price.units * order.quantity
}

pub spec fn is_cliff(all: Agreements, order: Order) -> Bool {
  order.quantity > 1
    and total(all, order) < total(all, Order { ..order, quantity: order.quantity - 1 })
}

// The figures that are shown are the bills for this order and for one unit fewer, and their gap.
pub spec fn Cliff.has_right_totals(self, all: Agreements, order: Order) -> Bool {
  if order.quantity == 1 { return false }
  (bill, bill_below) =
    (total(all, order), total(all, Order { ..order, quantity: order.quantity - 1 }))
  @total().units == bill
    and @total_below().units == bill_below
    and @drop().units == bill_below - bill
}
