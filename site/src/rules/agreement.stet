// One agreement: whom and what it covers, how it ranks, and the price that it gives.
import ./catalog { Customer, CustomerId, GroupId, Order, Product, ProductId }
import ./days { Day, Period }
import ./money { Percent, Price, Quantity }

pub type AgreementId = distinct Int

pub type Buyers = everyone | group(GroupId) | customer(CustomerId)
pub type Goods = everything | category(Text) | product(ProductId)

// A discount follows the list price. A net price is an amount that the wholesaler may raise, and a
// promise is an amount that's guaranteed through a last day.
pub table Kind | label: Str {
  discount     | "Discount"
  net          | "Net price"
  promise      | "Promise"
}

// From this quantity up, every unit gets `amount`. That's a percentage in a discount, and
// otherwise a price.
pub data Tier { quantity: Quantity, amount: Price }

pub data Agreement {
  name: Text,
  kind: Kind,
  buyers: Buyers,
  goods: Goods,
  period: Period,
  tiers: List<Tier>,

  // An increase gave this net price its last day, to make way for a dearer one.
  is_ended_by_increase: Bool = false,
}

// The last day that a person gave it. One that only an increase gave it promises nothing.
pub fn Agreement.agreed_last_day(self) -> Day? {
  if @kind == :net and @is_ended_by_increase { none } else { @period.last }
}

pub type Flaw = no_tiers | repeated_quantity | discount_over_100 | no_product | no_last_day

// What stops an agreement from making sense, whatever else is in the book.
pub fn Agreement.flaw(self) -> Flaw? {
  if @tiers.is_empty() { return :no_tiers }
  if repeats_quantity(@tiers) { return :repeated_quantity }
  if @kind == :discount and @tiers.any(tier => tier.amount > 100) { return :discount_over_100 }
  if @kind != :discount and @goods is not :product(_) { return :no_product }
  if @kind == :promise and @period.last is none { return :no_last_day }
  none
}

fn repeats_quantity(tiers: [Tier]) -> Bool {
  any later in 0..tiers.size {
    any earlier in 0..later { tiers[earlier].quantity == tiers[later].quantity }
  }
}

pub fn Buyers.has(self, customer: Customer) -> Bool {
  match self {
    :everyone => true
    :group(id) => customer.group == id
    :customer(id) => customer.id == id
  }
}

pub fn Goods.has(self, product: Product) -> Bool {
  match self {
    :everything => true
    :category(name) => product.category == name
    :product(id) => product.id == id
  }
}

table buyers_rank(buyers: Buyers) -> Int {
  :everyone    => 0
  :group(_)    => 1
  :customer(_) => 2
}

table goods_rank(goods: Goods) -> Int {
  :everything  => 0
  :category(_) => 1
  :product(_)  => 2
}

// The higher rank wins. A promise comes first, then the narrower buyers, then the narrower goods.
pub fn Agreement.rank(self) -> Int {
  (if @kind == :promise { 100 } else { 0 }) + buyers_rank(@buyers) * 10 + goods_rank(@goods)
}

// The ranking in README.md's words, with none of the numbers that `rank` uses for it.
pub spec fn outranks(a: Agreement, b: Agreement) -> Bool {
  if (a.kind == :promise) != (b.kind == :promise) { return a.kind == :promise }
  if are_fewer_buyers(a.buyers, b.buyers) { return true }
  not are_fewer_buyers(b.buyers, a.buyers) and are_fewer_goods(a.goods, b.goods)
}

spec fn are_fewer_buyers(a: Buyers, b: Buyers) -> Bool {
  (a is :customer(_) and b is not :customer(_)) or (a is :group(_) and b is :everyone)
}

spec fn are_fewer_goods(a: Goods, b: Goods) -> Bool {
  (a is :product(_) and b is not :product(_)) or (a is :category(_) and b is :everything)
}

pub proof fn rank_follows_the_rules(a: Agreement, b: Agreement) {
  claim (a.rank() > b.rank()) == outranks(a, b)
}

// The highest tier that this quantity reaches.
pub fn Agreement.tier_for(self, quantity: Quantity) -> Tier? {
  claim if result is some(found) { @tiers.has(found) and found.quantity <= quantity }
  claim every tier in @tiers {
    tier.quantity > quantity or (result is some(found) and tier.quantity <= found.quantity)
  }

  @tiers.filter(tier => tier.quantity <= quantity).max_by(tier => tier.quantity)
}

// The smallest order that it covers.
pub fn Agreement.minimum(self) -> Quantity {
  require not @tiers.is_empty()
  claim any tier in @tiers { tier.quantity == result }
  claim every tier in @tiers { tier.quantity >= result }

  @tiers.map(tier => tier.quantity).min() else never
}

pub fn Agreement.is_for(self, customer: Customer, product: Product) -> Bool {
  @buyers.has(customer) and @goods.has(product)
}

pub fn Agreement.is_net_price_on(self, product: ProductId) -> Bool {
  @kind == :net and @goods == :product(product)
}

pub fn Agreement.covers(self, order: Order) -> Bool {
  spec is_their_deal = match @buyers {
    :everyone => true
    :group(id) => order.customer.group == id
    :customer(id) => order.customer.id == id
  }

  spec is_on_product = match @goods {
    :everything => true
    :category(name) => order.product.category == name
    :product(id) => order.product.id == id
  }

  spec is_in_force = @period.first <= order.day <= (@period.last else order.day)
  spec is_too_small = every tier in @tiers { order.quantity < tier.quantity }

  claim result == (is_their_deal and is_on_product and is_in_force and not is_too_small)

  @is_for(order.customer, order.product)
    and @period.has(order.day)
    and @tiers.any(tier => tier.quantity <= order.quantity)
}

pub fn Agreement.price(self, order: Order) -> Price {
  proved require @flaw() is none and @covers(order)

  // Every unit gets the amount of the highest break that the order reaches.
  claim every reached in @tiers {
    if is_highest_reached(@tiers, reached, order.quantity) {
      if @kind == :discount {
        result == money.discounted(order.list_price(), Percent.units(reached.amount.units))
      } else {
        result == reached.amount
      }
    }
  }

  tier = @tier_for(order.quantity) else never
  match @kind {
    :discount => money.discounted(order.list_price(), Percent.units(tier.amount.units))
    :net | :promise => tier.amount
  }
}

spec fn is_highest_reached(tiers: [Tier], tier: Tier, quantity: Quantity) -> Bool {
  tier.quantity <= quantity
    and every other in tiers { other.quantity <= tier.quantity or other.quantity > quantity }
}

// Quantities play no part, since a large enough order reaches the tiers of both.
pub fn Agreement.clashes_with(self, other: Agreement) -> Bool {
  spec is_equal_rank = not outranks(self, other) and not outranks(other, self)
  spec shares_a_day = any day: Day { @period.has(day) and other.period.has(day) }

  claim result
    == (is_equal_rank and shares_a_day and @buyers == other.buyers and @goods == other.goods)

  (@kind == :promise) == (other.kind == :promise)
    and @buyers == other.buyers
    and @goods == other.goods
    and @period.overlaps(other.period)
}

// If two agreements of equal rank both cover some order, they count as a clash.
pub proof fn every_tie_is_a_clash(a: Agreement, b: Agreement, order: Order) {
  claim if a.rank() == b.rank() and a.covers(order) and b.covers(order) { a.clashes_with(b) }
  claim if a.clashes_with(b) { a.rank() == b.rank() }
}
