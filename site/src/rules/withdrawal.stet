// Takes back the increase that was applied last.
import ./agreement { Agreement, AgreementId }
import ./agreements { Agreements }
import ./book { Book }
import ./catalog { Product }
import ./days { Day }
import ./receipt { Amounts, Receipt }

pub table Refusal | message: Str {
  begun           | "It has begun, so it can't be withdrawn."
  no_receipt      | "It was saved by an older version, so it can't be withdrawn."
  not_last        | "Only the one that was applied last can be withdrawn."
  damaged         | "The record of its old prices is damaged, so it can't be withdrawn."
}

// Why Withdraw isn't offered for the increase at this position.
pub fn refusal(book: Book, at: Int, today: Day) -> Refusal? {
  plan = book.increases.get(at) else return :not_last
  if plan.start <= today { return :begun }
  if not book.receipts.has(at) { return :no_receipt }
  if at < book.increases.size - 1 { return :not_last }
  none
}

// The last increase's products that have been changed by hand since, which a withdrawal leaves
// whole.
pub fn edited_products(book: Book) -> List<Product> {
  last = book.receipts.get(book.increases.size - 1) else return []
  book.products.filter(
    product => last.by_product.get(product.id) is some(it)
      and not still_has(book, product, it.after)
  )
}

// A net price that went with its customer or group doesn't count as a change to the product.
fn still_has(book: Book, product: Product, amounts: Amounts) -> Bool {
  all = book.agreements.by_id
  product.list.agrees_with(amounts.list)
    and product.cost.agrees_with(amounts.cost)
    and all.all((id, one) => not one.is_net_price_on(product.id) or amounts.net_prices.has(id))
    and amounts.net_prices.all((id, was) => if all.get(id) is some(one) {
      one == was
    } else {
      not book.has_buyers(was.buyers)
    })
}

pub fn withdrawn(book: Book, today: Day) -> Book {
  at = book.increases.size - 1
  if refusal(book, at, today) is some(reason) { fail reason }

  edited = edited_products(book)
  var undone = copy book.receipts[at]
  undone.by_product.retain((id, _) => edited.all(product => product.id != id))
  Book {
    ..book,
    products: book.products.map(product => old_product(undone, product)),
    agreements: book.agreements.with_only(old_agreements(undone, book.agreements))
      else fail Refusal.damaged,
    increases: book.increases[..at],
    receipts: book.receipts.filter((other, _) => other != at),
  }
}

fn old_product(undone: Receipt, product: Product) -> Product {
  it = undone.by_product.get(product.id) else return product
  Product { ..product, list: it.before.list, cost: it.before.cost }
}

// This goes by what's in the book now, so nothing that was deleted comes back.
fn old_agreements(undone: Receipt, all: Agreements) -> Map<AgreementId, Agreement> {
  var found = Map<AgreementId, Agreement>()
  for id, one in all.by_id {
    if old_agreement(undone, id, one) is some(was) { found[id] = was }
  }

  found
}

// It's none for a net price that the increase added.
fn old_agreement(undone: Receipt, id: AgreementId, one: Agreement) -> Agreement? {
  if one.kind == :net
      and one.goods is :product(product)
      and undone.by_product.get(product) is some(it) {
    return it.before.net_prices.get(id)
  }

  one
}
