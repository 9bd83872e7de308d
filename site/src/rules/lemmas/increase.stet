// From what an increase does to products and agreements, to what it does to an order.
part of increase

// An order that a promise covers depends on nothing but the promises. `later` is the same order,
// though its product may have another list price by then.
pub proof fn promises_decide(before: Agreements, after: Agreements, order: Order, later: Order) {
  require have_same_promises(before, after) and is_promised(before, order)
  require later.customer == order.customer and later.product.id == order.product.id
  require later.quantity == order.quantity and later.day == order.day
  claim quote(after, later) == quote(before, order)
}

// Nothing new outranks the old winner, so whichever part of it is in force that day wins.
pub proof fn prices_follow(
  plan: Increase,
  before: Agreements,
  after: Agreements,
  order: Order,
  product: Product,
) {
  require plan.turns_agreements_into(before, after)
  require plan.turns_product_into(order.product, product)

  spec later = Order { ..order, product }

  claim plan.reprices(before, order, after, later)
  claim quote(after, later).price >= quote(before, order).price

  prove every id, part in after.by_id {
    not part.covers(later)
      or any _, one in before.by_id { one.covers(order) and one.rank() == part.rank() }
  } by {
    nothing_new_covers(plan, before, after, order, later, id, part)
  }

  id = before.winner(order) else return
  one = before.by_id.get(id) else never
  prove every _, part in after.by_id { not part.covers(later) or part.rank() <= one.rank() }
  prove plan.carries_over(id, one, after)
  if not plan.is_to_raise(one) {
    prove quote(after, later).source == id and quote(after, later).price == one.price(later)
  } else if order.day < plan.start {
    kept = after.by_id.get(id) else never
    prove kept.covers(later) and kept.rank() == one.rank()
  } else {
    prove every _, part in after.by_id {
      if plan.is_dearer_part(part, one) {
        plan.rise.on(one.price(order)) == quote(after, later).price
      }
    } by {
      dearer_part_charges(plan, part, one, order, later)
    }
  }
}

proof fn nothing_new_covers(
  plan: Increase,
  before: Agreements,
  after: Agreements,
  order: Order,
  later: Order,
  id: AgreementId,
  part: Agreement,
) {
  require plan.turns_agreements_into(before, after) and is_same_order(order, later)
  require after.by_id.get(id) == part
  claim if part.covers(later) {
    any _, one in before.by_id { one.covers(order) and one.rank() == part.rank() }
  }

  // An old id still has that agreement, or a part of it.
  if before.by_id.get(id) is some(one) { prove plan.carries_over(id, one, after) }
}

proof fn dearer_part_charges(
  plan: Increase,
  part: Agreement,
  one: Agreement,
  order: Order,
  later: Order,
) {
  require plan.is_dearer_part(part, one) and one.kind == :net
  require one.flaw() is none and part.flaw() is none
  require is_same_order(order, later) and one.covers(order) and order.day >= plan.start
  claim part.covers(later) and plan.rise.on(one.price(order)) == part.price(later)
}

spec fn is_same_order(a: Order, b: Order) -> Bool {
  a.customer == b.customer
    and a.product.id == b.product.id
    and a.product.category == b.product.category
    and a.quantity == b.quantity
    and a.day == b.day
}
