// Everything that the wholesaler keeps, as one value.
import json { Json }
import ./agreement { Agreement, AgreementId, Buyers, Goods, Kind }
import ./agreements { Agreements }
import ./catalog { Customer, CustomerId, Group, GroupId, Order, Product, ProductId }
import ./days { Day }
import ./increase { Increase, have_same_promises, is_promised }
import ./money { Quantity, Rate }
import ./pricing { quote }
import ./receipt { Receipt }
import ./saved_view { SavedView }

pub data Book {
  groups: List<Group> = [],
  customers: List<Customer> = [],
  products: List<Product> = [],
  agreements: Agreements = Agreements(),
  margin_floor: Rate = 15,
  increases: List<Increase> = [],
  receipts: Map<Int, Receipt> = Map(),  // By position in `increases`.
  views: List<SavedView> = [],
  next_id: Int = 1,  // For the next group, customer or product.
}

pub Book is Json

pub fn Book.group(self, id: GroupId) -> read Group? { @groups.first_where(one => one.id == id) }

pub fn Book.customer(self, id: CustomerId) -> read Customer? {
  @customers.first_where(one => one.id == id)
}

pub fn Book.product(self, id: ProductId) -> read Product? {
  @products.first_where(one => one.id == id)
}

pub fn Book.agreement(self, id: AgreementId?) -> read Agreement? { @agreements.by_id.get(try id) }

pub fn Book.has_buyers(self, buyers: Buyers) -> Bool {
  match buyers {
    :everyone => true
    :group(id) => @group(id) is not none
    :customer(id) => @customer(id) is not none
  }
}

pub fn Book.has_goods(self, goods: Goods) -> Bool {
  match goods {
    :everything => true
    :category(name) => @categories().has(name)
    :product(id) => @product(id) is not none
  }
}

// A category lasts for as long as a product or an agreement names it.
pub fn Book.categories(self) -> List<Text> {
  claim every name: Text { result.has(name) == @names_category(name) }

  var names = Set.of(@products.map(product => copy product.category))
  for _, one in @agreements.by_id {
    invariant every name in names { @names_category(name) }
    invariant every product in @products { names.has(product.category) }
    invariant every id, done in @agreements.by_id {
      if not _rest.has(id) and done.goods is :category(name) { names.has(name) }
    }

    if one.goods is :category(name) { names.add(name) }
  }

  names.keys().sorted()
}

pub spec fn Book.names_category(self, name: Str) -> Bool {
  (any product in @products { product.category == name })
    or any _, one in @agreements.by_id { one.goods is :category(its) and its == name }
}

// The book as it would be after an increase. The preview and the real thing both come from here.
pub fn Book.increased(self, plan: Increase, today: Day) -> Book {
  spec is_within_limit = plan.can_raise_agreements(@agreements)
    and every product in @products { plan.can_raise_product(product) }

  claim succeeds == (plan.start >= today and is_within_limit)
  claim never panics except [Agreements.save]  // That would if it ran out of 64-bit ids.
  claim if succeeds { @turns_into(result, plan) }
  claim if succeeds { have_same_promises(@agreements, result.agreements) }

  // It's recorded, and the rest of the book stays as it was.
  claim if succeeds { result.increases == @increases + [plan] }
  claim if succeeds and @has_distinct_products() {
    result.receipts.get(@increases.size) is some(it) and it.records(self, result, plan.products)
  }

  claim if succeeds {
    identical(self, Book {
      ..result,
      products: @products,
      agreements: @agreements,
      increases: @increases,
      receipts: @receipts,
    })
  }

  if plan.start < today { fail increase.Refusal.in_the_past }
  var after = Book {
    ..self,
    products: @products.map(product => plan.on_product(product)),
    agreements: plan.on_agreements(@agreements),
    increases: @increases + [plan],
  }

  // A browser has little room, and an increase that has begun has no more use for its receipt.
  after.receipts.retain((at, _) => @increases.get(at) is some(earlier) and earlier.start > today)
  after.receipts[@increases.size] = Receipt(self, after, plan.products)
  after
}

pub spec fn Book.has_distinct_products(self) -> Bool {
  every later in 0..@products.size {
    every earlier in 0..later { @products[earlier].id != @products[later].id }
  }
}

pub spec fn Book.turns_into(self, after: Book, plan: Increase) -> Bool {
  plan.turns_agreements_into(@agreements, after.agreements)
    and after.products.size == @products.size
    and every at, product in @products { plan.turns_product_into(product, after.products[at]) }
}

// A bulk increase never alters the price of an order that a promise covers.
pub proof fn increases_keep_promises(
  book: Book,
  plan: Increase,
  today: Day,
  customer: Customer,
  at: Size,
  quantity: Quantity,
  day: Day,
) {
  require at < book.products.size

  spec order = Order { customer, product: book.products[at], quantity, day }

  require is_promised(book.agreements, order)

  claim if book.increased(plan, today) returns after {
    quote(after.agreements, Order { ..order, product: after.products[at] })
      == quote(book.agreements, order)
  }

  if book.increased(plan, today) returns after {
    later = Order { ..order, product: after.products[at] }
    increase.promises_decide(book.agreements, after.agreements, order, later)
  }
}

// If a sheet gives a fixed price as "through" some day, no increase alters that order's price.
pub proof fn increases_keep_dated_prices(
  book: Book,
  plan: Increase,
  today: Day,
  customer: Customer,
  at: Size,
  quantity: Quantity,
  day: Day,
  kind: Kind,
  name: Str,
  through: Day,
) {
  require at < book.products.size

  spec order = Order { customer, product: book.products[at], quantity, day }

  require kind != :discount and pricing.credits(book.agreements, order, kind, name, through)

  claim if book.increased(plan, today) returns after {
    quote(after.agreements, Order { ..order, product: after.products[at] })
      == quote(book.agreements, order)
  }

  increases_raise_the_right_prices(book, plan, today, customer, at, quantity, day)
}

// What every order costs after an increase, given what it cost before.
pub proof fn increases_raise_the_right_prices(
  book: Book,
  plan: Increase,
  today: Day,
  customer: Customer,
  at: Size,
  quantity: Quantity,
  day: Day,
) {
  require at < book.products.size

  spec order = Order { customer, product: book.products[at], quantity, day }

  claim if book.increased(plan, today) returns after {
    plan.reprices(book.agreements, order, after.agreements, Order {
      ..order,
      product: after.products[at],
    })
  }

  // Whatever the rounding, an increase never makes anything cheaper.
  claim if book.increased(plan, today) returns after {
    quote(after.agreements, Order { ..order, product: after.products[at] }).price
      >= quote(book.agreements, order).price
  }

  if book.increased(plan, today) returns after {
    increase.prices_follow(plan, book.agreements, after.agreements, order, after.products[at])
  }
}
