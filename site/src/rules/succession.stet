// An increase ends a net price to make way for another, which stays whatever becomes of the first.
import ./agreement { Agreement, Tier }
import ./agreements { Agreements }
import ./money { Quantity }
import ./pricing

// The net price that takes over from this one, if an increase gave this one its last day.
pub fn successor(all: Agreements, one: Agreement) -> Agreement? {
  claim every _, next in all.by_id { not takes_over(next, one) or result == next }
  claim if result is some(found) {
    takes_over(found, one) and any _, next in all.by_id { next == found }
  }

  if one.kind != :net or not one.is_ended_by_increase { return none }
  day = try one.period.day_after()
  for _, next in all.by_id {
    if next.kind == :net
        and next.period.first == day
        and next.buyers == one.buyers
        and next.goods == one.goods {
      return next
    }
  }

  none
}

spec fn takes_over(next: Agreement, one: Agreement) -> Bool {
  (one.kind == :net
      and one.is_ended_by_increase
      and one.period.last is some(last)
      and next.period.first == last + 1)
    and next.kind == :net
    and next.buyers == one.buyers
    and next.goods == one.goods
}

// The smallest quantity that both cover and that `next` charges less for, with its amount there.
pub fn first_fall(one: Agreement, next: Agreement) -> Tier? {
  claim if result is some(fall) {
    falls_at(one, next, fall.quantity) and next.tier_for(fall.quantity)?.amount == fall.amount
  }

  claim every quantity: Quantity {
    not falls_at(one, next, quantity) or (result is some(fall) and fall.quantity <= quantity)
  }

  breaks = (one.tiers + next.tiers).map(tier => tier.quantity)
  prove every ordered: Quantity {
    if falls_at(one, next, ordered) {
      falls_at(one, next, pricing.last_break(breaks, ordered))
        and breaks.has(pricing.last_break(breaks, ordered))
    }
  } by {
    from = pricing.last_break(breaks, ordered)
    prove one.tier_for(from) == one.tier_for(ordered)
    prove next.tier_for(from) == next.tier_for(ordered)
  }

  quantity = try breaks.filter(it => falls_at(one, next, it)).min()
  Tier { quantity, amount: (next.tier_for(quantity) else never).amount }
}

fn falls_at(one: Agreement, next: Agreement, quantity: Quantity) -> Bool {
  one.tier_for(quantity) is some(was)
    and next.tier_for(quantity) is some(now)
    and now.amount < was.amount
}
