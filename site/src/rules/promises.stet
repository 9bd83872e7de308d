// What a customer's sheet can say about their promises as a whole.
import ./agreement { Agreement }
import ./agreements { Agreements }
import ./book { Book }
import ./catalog { Customer, Order }
import ./days { Day }
import ./increase { is_promised }
import ./money { Quantity }
import ./pricing { quote }

pub type Assurance = safe_through(Day) | starts_at(Quantity) | nothing

pub fn assurance(book: Book, customer: Customer, quantity: Quantity, day: Day) -> Assurance {
  claim match result {
    :safe_through(last) => safe_through(book, customer, quantity, day) == last
    :starts_at(least) => least > quantity
      and every other: Quantity { has_promise(book, customer, other, day) == (other >= least) }
    :nothing => every other: Quantity { not has_promise(book, customer, other, day) }
  }

  if safe_through(book, customer, quantity, day) is some(last) { return :safe_through(last) }
  :starts_at(smallest_promised(book, customer, day) else return :nothing)
}

fn smallest_promised(book: Book, customer: Customer, day: Day) -> Quantity? {
  claim every quantity: Quantity {
    has_promise(book, customer, quantity, day) == (result is some(least) and quantity >= least)
  }

  var found: Quantity? = none
  for _, one in book.agreements.by_id {
    invariant if found is some(least) { has_promise(book, customer, least, day) }
    invariant every id, other in book.agreements.by_id {
      _rest.has(id)
        or not is_their_promise(other, book, customer, day)
        or (found is some(least) and least <= other.minimum())
    }

    if is_their_promise(one, book, customer, day) {
      found = min(one.minimum(), found else one.minimum())
    }
  }

  found
}

fn is_their_promise(one: Agreement, book: Book, customer: Customer, day: Day) -> Bool {
  one.kind == :promise
    and one.period.has(day)
    and book.products.any(product => one.is_for(customer, product))
}

spec fn has_promise(book: Book, customer: Customer, quantity: Quantity, day: Day) -> Bool {
  any product in book.products {
    is_promised(book.agreements, Order { customer, product, quantity, day })
  }
}

// The last day through which every promised price on a sheet can be relied on, if it has any.
fn safe_through(book: Book, customer: Customer, quantity: Quantity, day: Day) -> Day? {
  claim every product in book.products {
    not is_promised(book.agreements, Order { customer, product, quantity, day })
      or (result is some(last)
        and holds_through(book.agreements, Order { customer, product, quantity, day }, last))
  }

  // It's no earlier than it has to be.
  claim if result is some(last) {
    last >= day and any product in book.products {
      stops_after(book.agreements, Order { customer, product, quantity, day }, last)
    }
  }

  book.products
    .filter_map(product => last_safe_day(book.agreements, Order {
      customer,
      product,
      quantity,
      day,
    }))
    .min()
}

fn last_safe_day(all: Agreements, order: Order) -> Day? {
  claim (result is not none) == is_promised(all, order)
  claim if result is some(last) {
    last >= order.day and holds_through(all, order, last) and stops_after(all, order, last)
  }

  shown = quote(all, order)
  source = try all.by_id.get(try shown.source)
  if source.kind != :promise { return none }

  turns = pricing.turning_days(all, order.customer, order.product, order.day)
  rises = turns.filter(day => quote(all, Order { ..order, day }).price > shown.price)
  var last = source.period.last else never
  if rises.min() is some(rise) and rise <= last { last = rise - 1 }

  prove every day: Day {
    if order.day <= day <= last { quote(all, Order { ..order, day }).price <= shown.price }
  } by {
    prove source.covers(Order { ..order, day })
    pricing.same_since_turn(all, Order { ..order, day }, turns, order.day)
  }

  last
}

// The same order is still promised, and no dearer, on each day through `last`.
spec fn holds_through(all: Agreements, order: Order, last: Day) -> Bool {
  every day: Day {
    if order.day <= day <= last {
      is_promised(all, Order { ..order, day })
        and quote(all, Order { ..order, day }).price <= quote(all, order).price
    } else {
      true
    }
  }
}

// The order's promise ends on this day, or the order is dearer on the next.
spec fn stops_after(all: Agreements, order: Order, last: Day) -> Bool {
  id = quote(all, order).source else return false
  one = all.by_id.get(id) else return false
  if one.kind != :promise { return false }
  one.period.last == last
    or (Day.of(last + 1) is some(day)
      and quote(all, Order { ..order, day }).price > quote(all, order).price)
}
