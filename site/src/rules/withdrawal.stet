// Takes back the increase that was applied last.
import ./agreement { Agreement, AgreementId }
import ./agreements { Agreements }
import ./book { Book }
import ./catalog { Customer, Order, Product }
import ./days { Day }
import ./increase { Increase }
import ./money { Quantity }
import ./pricing { quote }
import ./receipt { Amounts, Receipt }

part lemmas/withdrawal

pub table Refusal | message: Str {
  begun           | "It has begun, so it can't be withdrawn."
  no_receipt      | "It was saved by an older version, so it can't be withdrawn."
  not_last        | "Only the one that was applied last can be withdrawn."
  damaged         | "The record of its old prices is damaged, so it can't be withdrawn."
}

// Why Withdraw isn't offered for the increase at this position.
pub fn refusal(book: Book, at: Int, today: Day) -> Refusal? {
  plan = book.increases.get(at) else return :not_last
  if plan.start <= today { return :begun }
  if not book.receipts.has(at) { return :no_receipt }
  if at < book.increases.size - 1 { return :not_last }
  none
}

// The last increase's products that have been changed by hand since, which a withdrawal leaves
// whole.
pub fn edited_products(book: Book) -> List<Product> {
  last = book.receipts.get(book.increases.size - 1) else return []
  book.products.filter(
    product => last.by_product.get(product.id) is some(it)
      and not still_has(book, product, it.after)
  )
}

// A net price that went with its customer or group doesn't count as a change to the product.
fn still_has(book: Book, product: Product, amounts: Amounts) -> Bool {
  all = book.agreements.by_id
  product.list.agrees_with(amounts.list)
    and product.cost.agrees_with(amounts.cost)
    and all.all((id, one) => not one.is_net_price_on(product.id) or amounts.net_prices.has(id))
    and amounts.net_prices.all((id, was) => if all.get(id) is some(one) {
      one == was
    } else {
      not book.has_buyers(was.buyers)
    })
}

pub fn withdrawn(book: Book, today: Day) -> Book {
  claim if succeeds {
    book.increases.last() is some(plan)
      and plan.start > today
      and identical(result.increases[..], book.increases[..book.increases.size - 1])
  }

  // Only list prices, costs and net prices change, and nothing that was deleted comes back.
  claim if succeeds {
    result.products.size == book.products.size and every at, now in book.products {
      identical(now, Product { ..result.products[at], list: now.list, cost: now.cost })
    }
  }

  claim if succeeds {
    every id, _ in result.agreements.by_id { book.agreements.by_id.has(id) }
  }

  claim if succeeds {
    every id, one in book.agreements.by_id {
      one.kind == :net or result.agreements.by_id.get(id) == one
    }
  }

  claim if succeeds {
    identical(book, Book {
      ..result,
      products: book.products,
      agreements: book.agreements,
      increases: book.increases,
      receipts: book.receipts,
    })
  }

  // A product that the question names is left whole.
  claim if succeeds {
    every named in edited_products(book) { is_left_whole(named, book, result) }
  }

  at = book.increases.size - 1
  if refusal(book, at, today) is some(reason) { fail reason }

  undone = without(book.receipts[at], edited_products(book))
  Book {
    ..book,
    products: book.products.map(product => old_product(undone, product)),
    agreements: book.agreements.with_only(old_agreements(undone, book.agreements))
      else fail Refusal.damaged,
    increases: book.increases[..at],
    receipts: book.receipts.filter((other, _) => other != at),
  }
}

spec fn is_left_whole(product: Product, before: Book, after: Book) -> Bool {
  (every at, one in before.products {
    one.id != product.id or (after.products.get(at) is some(kept) and identical(kept, one))
  })
    and every id, one in before.agreements.by_id {
      not one.is_net_price_on(product.id) or after.agreements.by_id.get(id) == one
    }
}

// An increase can be withdrawn on any day before its first, which leaves every price and cost as it
// was before the increase.
pub proof fn withdrawing_undoes_an_increase(
  book: Book,
  plan: Increase,
  today: Day,
  later: Day,
  customer: Customer,
  at: Size,
  quantity: Quantity,
  day: Day,
) {
  require is_plan_for(book, plan) and later < plan.start and at < book.products.size

  spec order = Order { customer, product: book.products[at], quantity, day }

  claim if book.increased(plan, today) returns after {
    withdrawn(after, later) returns back
      and identical(back.products[at], book.products[at])
      and have_same_entries(back.agreements.by_id, book.agreements.by_id)
      and quote(back.agreements, order) == quote(book.agreements, order)
  }

  if book.increased(plan, today) returns after {
    last = after.receipts[book.increases.size]
    nothing_is_edited(book, after, plan, last)
    undone = without(last, edited_products(after))
    prove edited_products(after).is_empty()
    everything_goes_back(book, after, plan, undone)
    if withdrawn(after, later) returns back { same_quote(book.agreements, back.agreements, order) }
  }
}

spec fn is_plan_for(book: Book, plan: Increase) -> Bool {
  book.has_distinct_products() and every id in plan.products {
    any product in book.products { product.id == id }
  }
}

fn without(whole: Receipt, edited: [Product]) -> Receipt {
  Receipt {
    by_product: whole.by_product.filter((id, _) => edited.all(product => product.id != id)),
  }
}

fn old_product(undone: Receipt, product: Product) -> Product {
  it = undone.by_product.get(product.id) else return product
  Product { ..product, list: it.before.list, cost: it.before.cost }
}

// This goes by what's in the book now, so nothing that was deleted comes back.
fn old_agreements(undone: Receipt, all: Agreements) -> Map<AgreementId, Agreement> {
  claim are_old_agreements(result, undone, all)

  var found = Map<AgreementId, Agreement>()
  for id, one in all.by_id {
    invariant every other, _ in found { all.by_id.has(other) and not _rest.has(other) }
    invariant every other, now in all.by_id {
      _rest.has(other) or found.get(other) == old_agreement(undone, other, now)
    }

    if old_agreement(undone, id, one) is some(was) { found[id] = was }
  }

  found
}

// It's none for a net price that the increase added.
fn old_agreement(undone: Receipt, id: AgreementId, one: Agreement) -> Agreement? {
  if one.kind == :net
      and one.goods is :product(product)
      and undone.by_product.get(product) is some(it) {
    return it.before.net_prices.get(id)
  }

  one
}
