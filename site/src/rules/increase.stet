// What a bulk increase does to products and to agreements.
import ./agreement { Agreement, AgreementId, Tier }
import ./agreements { Agreements }
import ./catalog { Customer, Order, Product, ProductId }
import ./days { Day, Period }
import ./money { Rate, Rise }
import ./pricing { quote }

part lemmas/increase

// `cost_rate` is what the suppliers add on the same day. It's what squeezes a fixed price's margin.
pub data Increase {
  start: Day,
  products: Set<ProductId>,
  rise: Rise,
  cost_rate: Rate = 0,
  raises_net_prices: Bool = false,
}

pub type Refusal = in_the_past | over_the_limit

pub fn Increase.on_product(self, product: Product) -> Product {
  claim never panics
  claim succeeds == @can_raise_product(product)
  claim if succeeds { @turns_product_into(product, result) }

  if not @products.has(product.id) { return product }
  list = product.list.raised(@start, @rise) else fail Refusal.over_the_limit
  cost = product.cost.raised(@start, Rise { rate: @cost_rate }) else fail Refusal.over_the_limit
  Product { ..product, list, cost }
}

pub spec fn Increase.can_raise_product(self, product: Product) -> Bool {
  if not @products.has(product.id) { return true }
  product.list.can_rise(@start, @rise) and product.cost.can_rise(@start, Rise { rate: @cost_rate })
}

// Only a product that was picked changes, and then only its list price and its cost.
pub spec fn Increase.turns_product_into(self, before: Product, after: Product) -> Bool {
  if not @products.has(before.id) { return identical(after, before) }
  (after.id, after.name, after.category) == (before.id, before.name, before.category)
    and before.list.rises_to(after.list, @start, @rise)
    and before.cost.rises_to(after.cost, @start, Rise { rate: @cost_rate })
}

// A net price that has already begun is ended, and followed by a dearer one, so that earlier days
// keep their prices.
pub fn Increase.on_agreements(self, before: Agreements) -> Agreements {
  claim never panics except [Agreements.save]
  claim succeeds == @can_raise_agreements(before)
  claim if succeeds { have_same_promises(before, result) }
  claim if succeeds { @turns_agreements_into(before, result) }

  var after = copy before
  for id, one in before.by_id {
    invariant have_same_promises(before, after)
    invariant every other_id, other in before.by_id {
      if _rest.has(other_id) {
        after.by_id.get(other_id) == other
      } else {
        @can_raise_agreement(other) and @carries_over(other_id, other, after)
      }
    }

    invariant @adds_only_dearer_parts(before, after)

    if not @reaches(one) { continue }
    dearer = @raised(one)
    if one.period.first < @start {
      var ended = copy one
      ended.period.last = @start - 1
      ended.is_ended_by_increase = true
      put(edit after, id, ended)
      put(edit after, none, dearer)
    } else {
      put(edit after, id, dearer)
    }
  }

  after
}

fn Increase.reaches(self, one: Agreement) -> Bool {
  @raises_net_prices
    and @rise.rate > 0
    and one.kind == :net
    and one.agreed_last_day() is none
    and not one.period.ends_before(@start)
    and one.goods is :product(id)
    and @products.has(id)
}

fn Increase.raised(self, one: Agreement) -> Agreement {
  proved require not one.period.ends_before(@start)
  claim never panics
  claim succeeds == every tier in one.tiers { @rise.on(tier.amount) is not none }
  claim if succeeds { @is_dearer_part(result, one) }

  var tiers = List<Tier>()
  for tier in one.tiers {
    tiers.push(Tier { ..tier, amount: @rise.on(tier.amount) else fail Refusal.over_the_limit })
  }

  Agreement { ..one, tiers, period: Period { ..one.period, first: max(one.period.first, @start) } }
}

fn put(edit all: Agreements, id: AgreementId?, part: Agreement) {
  proved require part.flaw() is none
  proved require if id is some(known) { all.by_id.has(known) }
  proved require every other_id, other in all.by_id {
    id == other_id or not part.clashes_with(other)
  }

  claim never panics except [Agreements.save]

  _ = all.save(id, part) catch _ { panic("the parts of an agreement fit where the whole did") }
}

// The net prices that an increase has been asked to raise.
pub spec fn Increase.is_to_raise(self, one: Agreement) -> Bool {
  :product(id) = one.goods else return false
  is_asked_for = @raises_net_prices and @rise.rate != 0 and @products.has(id)
  is_asked_for and is_open_net_price(one) and (one.period.last else @start) >= @start
}

// No person has given it a last day.
spec fn is_open_net_price(one: Agreement) -> Bool {
  one.kind == :net and (one.period.last is none or one.is_ended_by_increase)
}

spec fn Increase.can_raise_agreement(self, one: Agreement) -> Bool {
  not @is_to_raise(one) or every tier in one.tiers { @rise.on(tier.amount) is not none }
}

pub spec fn Increase.can_raise_agreements(self, all: Agreements) -> Bool {
  every _, one in all.by_id { @can_raise_agreement(one) }
}

pub spec fn Increase.turns_agreements_into(self, before: Agreements, after: Agreements) -> Bool {
  @adds_only_dearer_parts(before, after)
    and every id, one in before.by_id { @carries_over(id, one, after) }
}

// An agreement is kept as it is, replaced by a dearer one, or split in two at the start.
spec fn Increase.carries_over(self, id: AgreementId, one: Agreement, after: Agreements) -> Bool {
  kept = after.by_id.get(id) else return false
  if not @is_to_raise(one) { return kept == one }
  if one.period.first >= @start { return @is_dearer_part(kept, one) }
  @is_ended_part(kept, one) and any _, added in after.by_id { @is_dearer_part(added, one) }
}

spec fn Increase.adds_only_dearer_parts(self, before: Agreements, after: Agreements) -> Bool {
  every id, added in after.by_id {
    before.by_id.has(id)
      or any _, one in before.by_id { @is_to_raise(one) and @is_dearer_part(added, one) }
  }
}

spec fn Increase.is_ended_part(self, part: Agreement, whole: Agreement) -> Bool {
  is_same_deal(part, whole)
    and part.is_ended_by_increase
    and part.tiers == whole.tiers
    and part.period.first == whole.period.first
    and part.period.last is some(last)
    and last == @start - 1
}

spec fn Increase.is_dearer_part(self, part: Agreement, whole: Agreement) -> Bool {
  is_same_deal(part, whole)
    and part.period.first == max(whole.period.first, @start)
    and part.period.last == whole.period.last
    and part.is_ended_by_increase == whole.is_ended_by_increase
    and part.tiers.size == whole.tiers.size
    and every at, tier in whole.tiers {
      part.tiers[at].quantity == tier.quantity and @rise.on(tier.amount) == part.tiers[at].amount
    }
}

spec fn is_same_deal(a: Agreement, b: Agreement) -> Bool {
  a.name == b.name and a.kind == b.kind and a.buyers == b.buyers and a.goods == b.goods
}

pub spec fn have_same_promises(before: Agreements, after: Agreements) -> Bool {
  (every id, one in before.by_id { one.kind != :promise or after.by_id.get(id) == one })
    and every id, one in after.by_id { one.kind != :promise or before.by_id.get(id) == one }
}

pub spec fn is_promised(all: Agreements, order: Order) -> Bool {
  any _, one in all.by_id { one.kind == :promise and one.covers(order) }
}

// How an order's price changes. `later` is the same order, with its product as the increase left
// it.
pub spec fn Increase.reprices(
  self,
  before: Agreements,
  order: Order,
  after: Agreements,
  later: Order,
) -> Bool {
  (was, now) = (quote(before, order), quote(after, later))
  if order.day < @start or not @products.has(order.product.id) { return now == was }
  id = was.source else return now.source is none and @rise.on(was.price) == now.price
  one = before.by_id.get(id) else return false
  match one.kind {
    :discount => now.source == id and now.price == one.price(later)
    :net if @raises_net_prices and is_open_net_price(one) => @rise.on(was.price) == now.price
    :net | :promise => now == was
  }
}
