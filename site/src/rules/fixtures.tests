// Small values that the tests of the rules share.
import ./agreement { Agreement, Buyers, Goods, Kind, Tier }
import ./catalog { Customer, CustomerId, GroupId, Product, ProductId }
import ./days { Day, Period }
import ./money { Price, Quantity }
import ./schedule { Schedule }

pub const cafes = GroupId(1)
pub const ann = Customer { id: CustomerId(2), name: "Ann", group: cafes }
pub const bob = Customer { id: CustomerId(3), name: "Bob" }

pub fn tea() -> Product { product(4, "Tea", "Drinks", 10, 7) }
pub fn jam() -> Product { product(5, "Jam", "Pantry", 4, 2) }

fn product(id: Int, name: Str, category: Str, list: Price, cost: Price) -> Product {
  Product {
    id: ProductId(id),
    name,
    category,
    list: Schedule { opening: list },
    cost: Schedule { opening: cost },
  }
}

// Unless it's told otherwise, this is for everyone who buys tea, from day 0 on.
pub fn deal(
  kind: Kind,
  tiers: [(Quantity, Price)],
  buyers: Buyers = :everyone,
  goods: Goods = :product(ProductId(4)),
  first: Day = 0,
  last: Day? = none,
) -> Agreement {
  Agreement {
    name: kind.label,
    kind,
    buyers,
    goods,
    period: Period { first, last },
    tiers: tiers.map(((quantity, amount)) => Tier { quantity, amount }),
  }
}
