// Finds the agreements that will never set a price.
import ./agreement { Agreement, AgreementId }
import ./agreements { Agreements }
import ./book { Book }
import ./catalog { Customer, Order, Product }
import ./days { Day }
import ./money { Quantity }
import ./shortlist { Shortlist, is_shortlist }

part lemmas/idle

pub type Reason = ended | no_customers | no_products | outranked(by: List<AgreementId>)

// Why an agreement sets no price on `from` or any later day, or none if it does set one.
pub fn reason(book: Book, id: AgreementId, from: Day) -> Reason? {
  require book.agreements.by_id.has(id)
  claim (result is none) == any customer in book.customers {
    any product in book.products {
      wins_some_order(book.agreements, id, customer, product, from)
    }
  }

  all = book.agreements
  one = all.by_id.get(id) else never
  if one.period.ends_before(from) { return :ended }
  customers = book.customers.filter(customer => one.buyers.has(customer))
  if customers.is_empty() { return :no_customers }
  products = book.products.filter(product => one.goods.has(product))
  if products.is_empty() { return :no_products }
  if products.any(product => wins_on(all, id, customers, product, from)) { return none }
  :outranked(rivals(all, one, customers, products, from))
}

fn wins_on(
  all: Agreements,
  id: AgreementId,
  customers: [Customer],
  product: Product,
  from: Day,
) -> Bool {
  claim result == any customer in customers { wins_some_order(all, id, customer, product, from) }

  // So few orders are tried for each customer that taking out their own agreements wouldn't pay.
  fewer = Shortlist(all, product, from).agreements
  prove every customer in customers {
    wins_some_order(fewer, id, customer, product, from)
      == wins_some_order(all, id, customer, product, from)
  } by {
    same_wins(fewer, all, id, customer, product, from)
  }

  customers.any(customer => wins_a_trial(fewer, id, customer, product, from))
}

spec fn wins_some_order(
  all: Agreements,
  id: AgreementId,
  customer: Customer,
  product: Product,
  from: Day,
) -> Bool {
  any quantity: Quantity {
    any day: Day {
      day >= from and all.winner(Order { customer, product, quantity, day }) == id
    }
  }
}

// An agreement has the fewest rivals at its smallest quantity, and on its first day or just after
// a rival has ended. If it loses all of those orders, it loses every order.
fn wins_a_trial(
  all: Agreements,
  id: AgreementId,
  customer: Customer,
  product: Product,
  from: Day,
) -> Bool {
  claim result == wins_some_order(all, id, customer, product, from)

  one = all.by_id.get(id) else return false
  if not one.is_for(customer, product) { return false }
  days = trial_days(all, one, customer, product, from)
  wins =
    days.any(day => all.winner(Order { customer, product, quantity: one.minimum(), day }) == id)

  prove every quantity: Quantity {
    every day: Day {
      wins or day < from or all.winner(Order { customer, product, quantity, day }) != id
    }
  } by {
    trials_are_enough(all, id, one, Order { customer, product, quantity, day }, from, days)
  }

  wins
}

fn trial_days(
  all: Agreements,
  one: Agreement,
  customer: Customer,
  product: Product,
  from: Day,
) -> List<Day> {
  claim are_openings(result, all, customer, product, max(from, one.period.first))

  start = max(from, one.period.first)
  var days: List<Day> = [start]
  for _, rival in all.by_id {
    if rival.is_for(customer, product) and rival.period.day_after() is some(day) and day > start {
      days.push(day)
    }
  }

  days
}

// The agreements that win in place of one that never does.
fn rivals(
  all: Agreements,
  one: Agreement,
  customers: [Customer],
  products: [Product],
  from: Day,
) -> List<AgreementId> {
  shortlists = products.map(product => Shortlist(all, product, from))
  var found = Set<AgreementId>()
  for customer in customers {
    for list in shortlists {
      (fewer, product) = (list.agreements, list.product)
      for day in trial_days(fewer, one, customer, product, from) {
        order = Order { customer, product, quantity: one.minimum(), day }
        if one.covers(order) and fewer.winner(order) is some(rival) { found.add(rival) }
      }
    }
  }

  found.keys()
}
