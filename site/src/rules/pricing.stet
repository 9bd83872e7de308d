// The one price of an order, and how that changes as the order grows.
import ./agreement { Agreement, AgreementId, Kind, outranks }
import ./agreements { Agreements }
import ./catalog { Customer, Order, Product }
import ./days { Day, Period }
import ./money { Price, Quantity }

part lemmas/pricing

// A unit price, and the agreement behind it. With no `source`, it's the list price.
pub data Quote { price: Price, source: AgreementId? }

pub fn quote(all: Agreements, order: Order) -> Quote {
  // Whichever agreement covers the order, and is outranked by none that does, sets the price.
  claim every id, one in all.by_id {
    if is_unbeaten(all, one, order) { result.source == id and result.price == one.price(order) }
  }

  claim if all.by_id.all((_, one) => not one.covers(order)) {
    result.source is none and result.price == order.list_price()
  }

  // The agreement that it names is the one that set the price.
  claim if result.source is some(id) {
    all.by_id.get(id) is some(one) and sets_price(all, one, order, result.price)
  }

  id = all.winner(order) else return Quote { price: order.list_price(), source: none }
  Quote { price: (all.by_id.get(id) else never).price(order), source: id }
}

spec fn is_unbeaten(all: Agreements, one: Agreement, order: Order) -> Bool {
  one.covers(order)
    and every _, other in all.by_id { not (other.covers(order) and outranks(other, one)) }
}

pub spec fn sets_price(all: Agreements, one: Agreement, order: Order, price: Price) -> Bool {
  one.flaw() is none and is_unbeaten(all, one, order) and one.price(order) == price
}

// Whether a line's kind, name and last day are those of the agreement behind an order's price. A
// last day that an increase gave a net price is left out.
pub spec fn credits(all: Agreements, order: Order, kind: Kind?, name: Str, last_day: Day?) -> Bool {
  id = quote(all, order).source
    else return kind is none and name == "List price" and last_day is none
  one = all.by_id.get(id) else return false
  is_left_out = one.kind == :net and one.is_ended_by_increase
  kind == one.kind
    and name == one.name
    and last_day == if is_left_out { none } else { one.period.last }
}

// The quote that holds from this quantity up to the next step.
pub data Step { quantity: Quantity, quote: Quote }

// What a customer pays for a product at every quantity, from 1 up.
pub fn steps(all: Agreements, customer: Customer, product: Product, day: Day) -> List<Step> {
  claim every step in result {
    step.quote == quote(all, Order { customer, product, quantity: step.quantity, day })
  }

  // No order has a quote that's left out.
  claim every quantity: Quantity {
    has_step(result, all, Order { customer, product, quantity, day })
  }

  tried = breaks(all, customer, product)
  var found = List<Step>()
  for at, quantity in tried {
    invariant every step in found { tried[..at].has(step.quantity) }
    invariant every done in tried[..at] {
      has_step(found, all, Order { customer, product, quantity: done, day })
    }

    next = quote(all, Order { customer, product, quantity, day })
    if found.last()?.quote != next { found.push(Step { quantity, quote: next }) }
  }

  prove every quantity: Quantity {
    has_step(found, all, Order { customer, product, quantity, day })
  } by {
    same_since_break(
      all,
      Order { customer, product, quantity, day },
      tried,
      last_break(tried, quantity),
    )
  }

  found
}

pub spec fn has_step(found: [Step], all: Agreements, order: Order) -> Bool {
  any step in found {
    step.quantity <= order.quantity and step.quote == quote(all, order)
  }
}

// The quantities at which this customer's price for this product could change, in order.
pub fn breaks(all: Agreements, customer: Customer, product: Product) -> List<Quantity> {
  claim has_every_tier(result, all, customer, product)
  claim result.has(1)
  claim every later in 0..result.size {
    every earlier in 0..later { result[earlier] <= result[later] }
  }

  var found: List<Quantity> = [1]
  for _, one in all.by_id {
    if not one.is_for(customer, product) { continue }
    for tier in one.tiers {
      if not found.has(tier.quantity) { found.push(tier.quantity) }
    }
  }

  found.sorted()
}

pub spec fn has_every_tier(
  quantities: [Quantity],
  all: Agreements,
  customer: Customer,
  product: Product,
) -> Bool {
  every _, one in all.by_id {
    not one.is_for(customer, product) or every tier in one.tiers { quantities.has(tier.quantity) }
  }
}

// The days after `from` on which this customer's price for this product, or its cost, could change,
// in order.
pub fn turning_days(all: Agreements, customer: Customer, product: Product, from: Day) -> List<Day> {
  claim every day in result { day > from }
  claim has_every_turn(result, all, customer, product, from)
  claim product.list.changes_only_on(result, from) and product.cost.changes_only_on(result, from)

  var turns = product.list.changes.keys() + product.cost.changes.keys()
  for _, one in all.by_id {
    if not one.is_for(customer, product) { continue }
    turns.push(one.period.first)
    if one.period.day_after() is some(day) { turns.push(day) }
  }

  Set.of(turns).keys().filter(day => day > from).sorted()
}

// Whether these include each day after `from` on which one of their agreements starts or stops.
pub spec fn has_every_turn(
  turns: [Day],
  all: Agreements,
  customer: Customer,
  product: Product,
  from: Day,
) -> Bool {
  every _, one in all.by_id {
    not one.is_for(customer, product) or has_both_ends(turns, one.period, from)
  }
}

spec fn has_both_ends(turns: [Day], period: Period, from: Day) -> Bool {
  stop = period.day_after() else from
  (period.first <= from or turns.has(period.first)) and (stop <= from or turns.has(stop))
}
