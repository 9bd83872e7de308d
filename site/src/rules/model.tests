// README.md's rules, worked out slowly and in whole cents. It calls none of the real rules, so a
// slip in one of those isn't repeated here.
import ./agreement { Agreement, Kind }
import ./book { Book }
import ./catalog { Order }
import ./increase { Increase }
import ./money { Rate }
import ./schedule { Schedule }

// An order's price and cost, before an increase and after it.
pub data Figures { kind: Kind?, before: Int, after: Int, cost_before: Int, cost_after: Int }

// The order is for a product that was picked, on a day that isn't before the start.
pub fn figures(book: Book, plan: Increase, order: Order) -> Figures {
  step = [1, 5, 10][Int(plan.rise.rounding)]
  list = cents_on(order.product.list, order.day)
  new_list = raised(list, plan.rise.rate, step)
  cost_before = cents_on(order.product.cost, order.day)
  cost_after = raised(cost_before, plan.cost_rate, 1)
  best = book.agreements.by_id.values()
      .filter(one => amount_for(one, order) is not none)
      .max_by(standing)
    else return Figures { kind: none, before: list, after: new_list, cost_before, cost_after }
  amount = amount_for(best, order) else panic("it covers the order")
  has_our_word = best.period.last is not none and not best.is_ended_by_increase
  (before, after) = match best.kind {
    :discount => (share(list, 10_000 - amount), share(new_list, 10_000 - amount))
    :net if plan.raises_net_prices and not has_our_word =>
      (amount, raised(amount, plan.rise.rate, step))
    :net | :promise => (amount, amount)
  }

  Figures { kind: best.kind, before, after, cost_before, cost_after }
}

fn standing(one: Agreement) -> (Bool, Bool, Bool, Bool, Bool) {
  (
    one.kind == :promise,
    one.buyers is :customer(_),
    one.buyers is :group(_),
    one.goods is :product(_),
    one.goods is :category(_),
  )
}

// It's none if the agreement doesn't cover the order.
fn amount_for(one: Agreement, order: Order) -> Int? {
  if one.buyers is :customer(id) and order.customer.id != id { return none }
  if one.buyers is :group(id) and order.customer.group != id { return none }
  if one.goods is :product(id) and order.product.id != id { return none }
  if one.goods is :category(name) and order.product.category != name { return none }
  if order.day < one.period.first or order.day > (one.period.last else order.day) { return none }
  reached =
    one.tiers.sorted_by(tier => tier.quantity).filter(tier => tier.quantity <= order.quantity)
  (try reached.last()).amount.units
}

fn cents_on(schedule: Schedule, day: Int) -> Int {
  var price = schedule.opening
  for changed in schedule.changes.keys().sorted() {
    if changed <= day { price = schedule.changes.get(changed) else never }
  }

  price.units
}

fn share(cents: Int, ten_thousandths: Int) -> Int { (cents * ten_thousandths + 5000) / 10_000 }

fn raised(cents: Int, rate: Rate, step: Int) -> Int {
  if rate == 0 { return cents }
  var new = share(cents, 10_000 + rate.units)
  while new % step != 0 { new += 1 }

  new
}
