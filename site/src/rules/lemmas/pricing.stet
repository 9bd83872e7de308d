// Why trying a few orders is enough to see every price.
part of pricing

// The largest of these quantities that an order reaches.
pub spec fn last_break(quantities: [Quantity], ordered: Quantity) -> Quantity {
  claim result <= ordered and (result == 1 or quantities.has(result))
  claim every other in quantities { other <= result or other > ordered }

  first = quantities.first() else return 1
  rest = last_break(quantities[1..], ordered)
  if rest < first <= ordered { first } else { rest }
}

// A quote changes with the quantity only at a tier.
pub proof fn same_since_break(all: Agreements, order: Order, tiers: [Quantity], from: Quantity) {
  require has_every_tier(tiers, all, order.customer, order.product)
  require from <= order.quantity
    and every other in tiers { other <= from or other > order.quantity }
  claim quote(all, order) == quote(all, Order { ..order, quantity: from })
  claim every _, one in all.by_id {
    if one.covers(order) {
      one.covers(Order { ..order, quantity: from })
        and one.price(order) == one.price(Order { ..order, quantity: from })
    }
  }

  smaller = Order { ..order, quantity: from }
  prove every _, one in all.by_id { one.covers(order) == one.covers(smaller) }
  prove all.winner(order) == all.winner(smaller)
  prove every _, one in all.by_id {
    not one.covers(order) or one.tier_for(order.quantity) == one.tier_for(from)
  }
}

// The latest of `from` and these days that isn't after `today`.
pub spec fn last_turn(turns: [Day], from: Day, today: Day) -> Day {
  require from <= today
  claim from <= result <= today and (result == from or turns.has(result))
  claim every other in turns { other <= result or other > today }

  first = turns.first() else return from
  rest = last_turn(turns[1..], from, today)
  if rest < first <= today { first } else { rest }
}

// The winner changes only when an agreement starts or stops, and so does its price if that's fixed.
pub proof fn same_since_turn(all: Agreements, order: Order, turns: [Day], from: Day) {
  require has_every_turn(turns, all, order.customer, order.product, from) and from <= order.day

  spec earlier = Order { ..order, day: last_turn(turns, from, order.day) }

  claim if quote(all, order).source is some(id) and all.by_id.get(id)?.kind != :discount {
    quote(all, earlier) == quote(all, order)
  }

  claim if earlier.list_price() == order.list_price() { quote(all, earlier) == quote(all, order) }

  // Nothing has started or stopped between the two days.
  prove every _, one in all.by_id { one.covers(order) == one.covers(earlier) }
  prove all.winner(order) == all.winner(earlier)
}
