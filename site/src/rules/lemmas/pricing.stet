// Why trying a few orders is enough to see every price.
part of pricing

// The largest of these quantities that an order reaches.
pub spec fn last_break(quantities: [Quantity], ordered: Quantity) -> Quantity {
  claim result <= ordered and (result == 1 or quantities.has(result))
  claim every other in quantities { other <= result or other > ordered }

  first = quantities.first() else return 1
  rest = last_break(quantities[1..], ordered)
  if rest < first <= ordered { first } else { rest }
}

// A quote changes with the quantity only at a tier.
pub proof fn same_since_break(all: Agreements, order: Order, tiers: [Quantity], from: Quantity) {
  require has_every_tier(tiers, all, order.customer, order.product)
  require from <= order.quantity
    and every other in tiers { other <= from or other > order.quantity }
  claim quote(all, order) == quote(all, Order { ..order, quantity: from })
  claim every _, one in all.by_id {
    if one.covers(order) {
      one.covers(Order { ..order, quantity: from })
        and one.price(order) == one.price(Order { ..order, quantity: from })
    }
  }

  smaller = Order { ..order, quantity: from }
  prove every _, one in all.by_id { one.covers(order) == one.covers(smaller) }
  prove all.winner(order) == all.winner(smaller)
  prove every _, one in all.by_id {
    not one.covers(order) or one.tier_for(order.quantity) == one.tier_for(from)
  }
}
