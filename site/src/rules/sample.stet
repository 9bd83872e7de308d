// The book of a made-up food wholesaler, for a first visit. Its dates are counted from today, and
// it has the kinds of mistake that pile up in a real one.
import ./agreement { Agreement, Buyers, Goods, Kind, Tier }
import ./book { Book }
import ./catalog { Customer, CustomerId, Group, GroupId, Product, ProductId }
import ./days { Day, Period }
import ./money { Price, Quantity }
import ./schedule { Schedule }

table Trade   | title: Str {
  cafes       | "Cafés"
  grocers     | "Grocers"
  hotels      | "Hotels"
  restaurants | "Restaurants"
  schools     | "Schools"
}

table Buyer | title: Str            | trade: Trade? {
  alder     | "Alder Street Coffee" | :cafes
  blue_door | "Blue Door Bakery"    | :cafes
  juniper   | "Juniper Café"        | :cafes
  corner    | "Corner Pantry"       | :grocers
  greenleaf | "Greenleaf Market"    | :grocers
  meridian  | "Grand Meridian"      | :hotels
  lakeview  | "Lakeview Inn"        | :hotels
  lucia     | "Casa Lucia"          | :restaurants
  ember     | "Ember & Oak"         | :restaurants
  saffron   | "Saffron House"       | :restaurants
  northside | "Northside Catering"  | none
  hospital  | "Riverside Hospital"  | none
}

table Item   | title: Str               | category: Str | list: Price | cost: Price {
  espresso   | "Espresso beans, 5 lb"   | "Beverages"   | 58.00       | 41.00
  blend      | "House blend, 5 lb"      | "Beverages"   | 46.00       | 32.00
  tea        | "Earl Grey, 100 bags"    | "Beverages"   | 14.50       | 8.70
  chai       | "Chai syrup, 1 gal"      | "Beverages"   | 24.00       | 15.60
  milk       | "Whole milk, 4 gal"      | "Dairy"       | 18.40       | 13.50
  oat_milk   | "Oat milk, 12 qt"        | "Dairy"       | 39.00       | 27.00
  butter     | "Butter, 10 lb"          | "Dairy"       | 47.50       | 35.00
  mozzarella | "Mozzarella, 6 lb"       | "Dairy"       | 27.00       | 19.00
  flour      | "Bread flour, 50 lb"     | "Dry goods"   | 26.00       | 17.00
  sugar      | "Cane sugar, 50 lb"      | "Dry goods"   | 38.00       | 26.00
  rice       | "Basmati rice, 20 lb"    | "Dry goods"   | 34.00       | 23.00
  chocolate  | "Dark chocolate, 11 lb"  | "Dry goods"   | 89.00       | 61.00
  oil        | "Olive oil, 3 L"         | "Pantry"      | 42.00       | 29.00
  tomatoes   | "Plum tomatoes, 6 cans"  | "Pantry"      | 31.00       | 20.50
  honey      | "Wildflower honey, 5 lb" | "Pantry"      | 29.00       | 19.00
  vanilla    | "Vanilla extract, 1 qt"  | "Pantry"      | 64.00       | 40.00
}

// `first` and `last` are in days from today.
table Deal | title: Str | kind: Kind | buyers: Buyers | goods: Goods | first: Int | last: Int?
    | tiers: List<(Quantity, Price)> {
  pallet        | "Flour by the pallet"        | :discount | :everyone           | item(:flour)           | -900  | none | [(20, 5), (50, 14)]
  cases         | "Oat milk by the stack"      | :discount | :everyone           | item(:oat_milk)        | -600  | none | [(10, 8)]
  cafes         | "Café terms"                 | :discount | group(:cafes)       | :everything            | -1100 | none | [(1, 4)]
  cafe_drinks   | "Café coffee program"        | :discount | group(:cafes)       | :category("Beverages") | -700  | none | [(1, 8), (12, 12)]
  grocers       | "Grocer resale terms"        | :discount | group(:grocers)     | :everything            | -1300 | none | [(1, 7), (24, 10)]
  hotels        | "Hotel terms"                | :discount | group(:hotels)      | :everything            | -1500 | none | [(1, 5)]
  kitchens      | "Kitchen staples"            | :discount | group(:restaurants) | :category("Pantry")    | -800  | none | [(1, 6)]
  harvest       | "Olive harvest lock"         | :promise  | group(:restaurants) | item(:oil)             | -70   | 20   | [(1, 37.50)]
  schools       | "School milk scheme"         | :discount | group(:schools)     | :category("Dairy")     | -1000 | none | [(1, 10)]
  alder_beans   | "Alder espresso contract"    | :promise  | buyer(:alder)       | item(:espresso)        | -120  | 244  | [(1, 49.50)]
  alder_oat     | "Alder oat milk price"       | :net      | buyer(:alder)       | item(:oat_milk)        | -400  | none | [(1, 36.00), (25, 32.50)]
  bakers_butter | "Blue Door butter handshake" | :net      | buyer(:blue_door)   | item(:butter)          | -1400 | none | [(1, 38.00)]
  juniper_chai  | "Juniper opening offer"      | :promise  | buyer(:juniper)     | item(:chai)            | -300  | -120 | [(1, 19.00)]
  honey         | "Greenleaf honey price"      | :net      | buyer(:greenleaf)   | item(:honey)           | -950  | none | [(1, 28.00)]
  meridian      | "Meridian house account"     | :discount | buyer(:meridian)    | :everything            | -500  | none | [(1, 9)]
  breakfast     | "Meridian breakfast coffee"  | :promise  | buyer(:meridian)    | item(:blend)           | -200  | 165  | [(10, 38.50)]
  lakeview      | "Lakeview loyalty"           | :discount | buyer(:lakeview)    | :everything            | -350  | none | [(1, 6)]
  pizza         | "Lucia pizza cheese"         | :promise  | buyer(:lucia)       | item(:mozzarella)      | -135  | 45   | [(1, 23.00)]
  rice          | "Saffron rice price"         | :net      | buyer(:saffron)     | item(:rice)            | -650  | none | [(1, 32.00), (30, 28.00)]
  tender_coffee | "Hospital coffee tender"     | :promise  | buyer(:hospital)    | item(:blend)           | -60   | 304  | [(1, 40.00)]
  tender_milk   | "Hospital milk tender"       | :promise  | buyer(:hospital)    | item(:milk)            | -60   | 304  | [(1, 16.20)]
  tender_tea    | "Hospital tea tender"        | :promise  | buyer(:hospital)    | item(:tea)             | -60   | 304  | [(1, 12.00)]
}

fn Trade.id(self) -> GroupId { GroupId(1 + Int(self)) }
fn Buyer.id(self) -> CustomerId { CustomerId(11 + Int(self)) }
fn Item.id(self) -> ProductId { ProductId(31 + Int(self)) }

fn group(trade: Trade) -> Buyers { :group(trade.id()) }
fn buyer(one: Buyer) -> Buyers { :customer(one.id()) }
fn item(one: Item) -> Goods { :product(one.id()) }

fn Buyer.customer(self) -> Customer {
  Customer { id: @id(), name: @title, group: @trade.map(trade => trade.id()) }
}

fn Item.product(self) -> Product {
  (list, cost) = (Schedule { opening: @list }, Schedule { opening: @cost })
  Product { id: @id(), name: @title, category: @category, list, cost }
}

fn Deal.agreement(self, today: Day) -> Agreement {
  Agreement {
    name: @title,
    kind: @kind,
    buyers: @buyers,
    goods: @goods,
    period: Period { first: today + @first, last: @last.map(last => Day(today + last)) },
    tiers: @tiers.map(((quantity, amount)) => Tier { quantity, amount }),
  }
}

pub fn sample_book(today: Day) -> Book {
  var sample = Book {
    groups: Trade.all.map(trade => Group { id: trade.id(), name: trade.title }),
    customers: Buyer.all.map(one => one.customer()),
    products: Item.all.map(one => one.product()),
    next_id: 100,
  }

  for deal in Deal.all {
    _ = sample.agreements.save(none, deal.agreement(today)) catch _ {
      panic("the sample has a clash")
    }
  }

  sample
}

expect sample_book(20_000).agreements.by_id.size == 22
