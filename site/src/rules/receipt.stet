// What an increase did to each product, which is kept so that it can be withdrawn.
import ./agreement { Agreement, AgreementId }
import ./agreements { Agreements }
import ./book { Book }
import ./catalog { Product, ProductId }
import ./schedule { Schedule }

// All of one product's list prices, costs and net prices.
pub data Amounts { list: Schedule, cost: Schedule, net_prices: Map<AgreementId, Agreement> }

pub data Repricing { before: Amounts, after: Amounts }

pub data Receipt { by_product: Map<ProductId, Repricing> }

fn amounts(product: Product, all: Agreements) -> Amounts {
  claim result.are_of(product, all)

  net_prices = all.by_id.filter((_, one) => one.is_net_price_on(product.id))
  Amounts { list: product.list, cost: product.cost, net_prices }
}

// The two books have their products in the same order.
pub fn Receipt.new(before: Book, after: Book, picked: Set<ProductId>) -> Receipt {
  proved require after.products.size == before.products.size
  claim if before.has_distinct_products() { result.records(before, after, picked) }

  var by_product = Map<ProductId, Repricing>()
  for at, product in before.products {
    if not picked.has(product.id) { continue }
    by_product[product.id] = Repricing {
      before: amounts(product, before.agreements),
      after: amounts(after.products[at], after.agreements),
    }
  }

  Receipt { by_product }
}

pub spec fn Receipt.records(self, before: Book, after: Book, picked: Set<ProductId>) -> Bool {
  (every id, _ in @by_product { picked.has(id) }) and every at, product in before.products {
    not picked.has(product.id) or has_product(@by_product, before, after, at)
  }
}

spec fn has_product(
  by_product: Map<ProductId, Repricing>,
  before: Book,
  after: Book,
  at: Int,
) -> Bool {
  was = before.products.get(at) else return false
  now = after.products.get(at) else return false
  it = by_product.get(was.id) else return false
  it.before.are_of(was, before.agreements) and it.after.are_of(now, after.agreements)
}

spec fn Amounts.are_of(self, product: Product, all: Agreements) -> Bool {
  identical(@list, product.list)
    and identical(@cost, product.cost)
    and (every id, one in all.by_id { not one.is_net_price_on(product.id) or @net_prices.has(id) })
    and every id, one in @net_prices { all.by_id.get(id) == one }
}
