// What an increase did to each product, which is kept so that it can be withdrawn.
import ./agreement { Agreement, AgreementId }
import ./agreements { Agreements }
import ./book { Book }
import ./catalog { Product, ProductId }
import ./schedule { Schedule }

// All of one product's list prices, costs and net prices.
pub data Amounts { list: Schedule, cost: Schedule, net_prices: Map<AgreementId, Agreement> }

pub data Repricing { before: Amounts, after: Amounts }

pub data Receipt { by_product: Map<ProductId, Repricing> }

fn amounts(product: Product, all: Agreements) -> Amounts {
  net_prices = all.by_id.filter((_, one) => one.is_net_price_on(product.id))
  Amounts { list: product.list, cost: product.cost, net_prices }
}

// The two books have their products in the same order.
pub fn Receipt.new(before: Book, after: Book, picked: Set<ProductId>) -> Receipt {
  proved require after.products.size == before.products.size

  var by_product = Map<ProductId, Repricing>()
  for at, product in before.products {
    if not picked.has(product.id) { continue }
    by_product[product.id] = Repricing {
      before: amounts(product, before.agreements),
      after: amounts(after.products[at], after.agreements),
    }
  }

  Receipt { by_product }
}
