// Small values that the tests of the rules share.
import ./agreement { Agreement, Buyers, Goods, Kind, Tier }
import ./agreements { Agreements }
import ./book { Book }
import ./catalog { Customer, CustomerId, Group, GroupId, Product, ProductId }
import ./days { Day, Period }
import ./increase { Increase }
import ./money { Price, Quantity, Rate, Rise }
import ./schedule { Schedule }

pub const cafes = GroupId(1)
pub const ann = Customer { id: CustomerId(2), name: "Ann", group: cafes }
pub const bob = Customer { id: CustomerId(3), name: "Bob" }

pub fn tea() -> Product { product(4, "Tea", "Drinks", 10, 7) }
pub fn jam() -> Product { product(5, "Jam", "Pantry", 4, 2) }

fn product(id: Int, name: Str, category: Str, list: Price, cost: Price) -> Product {
  Product {
    id: ProductId(id),
    name,
    category,
    list: Schedule { opening: list },
    cost: Schedule { opening: cost },
  }
}

// Unless it's told otherwise, this is for everyone who buys tea, from day 0 on.
pub fn deal(
  kind: Kind,
  tiers: [(Quantity, Price)],
  buyers: Buyers = :everyone,
  goods: Goods = :product(ProductId(4)),
  first: Day = 0,
  last: Day? = none,
) -> Agreement {
  Agreement {
    name: kind.label,
    kind,
    buyers,
    goods,
    period: Period { first, last },
    tiers: tiers.map(((quantity, amount)) => Tier { quantity, amount }),
  }
}

// Their ids count up from 1.
pub fn saved(deals: [Agreement]) -> Agreements {
  var all = Agreements()
  for one in deals { all.save(none, one) }

  all
}

// A generated agreement. There are few choices for each part, so that they often meet.
pub type Few = Int where 0 <= it <= 6

pub data Sketch {
  kind: Kind,
  buyers: Few,
  goods: Few,
  first: Few,
  length: Few?,
  tiers: [(Few, Few); 2],
  is_ended_by_increase: Bool,
}

pub fn Sketch.agreement(self) -> Agreement {
  buyers: List<Buyers> = [:everyone, :group(cafes), :customer(ann.id), :customer(bob.id)]
  goods: List<Goods> = [:product(tea().id), :product(jam().id), :category("Drinks"), :everything]
  length = if @kind == :promise { some(@length else 3) } else { @length }
  one = deal(
    @kind,
    @tiers.map(
      ((quantity, amount)) => (Quantity(quantity + 1), Price(money.Usd.units(amount * 151)))
    ),
    buyers: buyers[@buyers % 4],
    goods: goods[@goods % (if @kind == :discount { 4 } else { 2 })],
    first: @first,
    last: length.map(more => Day(@first + more)),
  )

  Agreement {
    ..one,
    is_ended_by_increase: @is_ended_by_increase and @kind == :net and length is not none,
  }
}

// Saves those of the sketches that can be saved.
pub fn sketched(sketches: [Sketch]) -> Agreements {
  var all = Agreements()
  for sketch in sketches {
    if all.refusal(none, sketch.agreement()) is none { all.save(none, sketch.agreement()) }
  }

  all
}

// A generated increase, on tea and perhaps on jam.
pub data PlanSketch {
  start: Few,
  picks_jam: Bool,
  rise: Rise,
  cost_rate: Rate,
  raises_net_prices: Bool,
}

pub fn PlanSketch.increase(self, earliest: Day = 0) -> Increase {
  var products = Set.of([tea().id])
  if @picks_jam { products.add(jam().id) }
  Increase {
    start: earliest + @start,
    products,
    rise: @rise,
    cost_rate: @cost_rate,
    raises_net_prices: @raises_net_prices,
  }
}

// With this, the plain model gives a book's prices as they are.
pub fn no_increase() -> Increase {
  Increase { start: 0, products: Set(), rise: Rise { rate: 0 } }
}

pub fn book_with(agreements: Agreements) -> Book {
  Book {
    groups: [Group { id: cafes, name: "Cafés" }],
    customers: [ann, bob],
    products: [tea(), jam()],
    agreements,
    next_id: 6,
  }
}
