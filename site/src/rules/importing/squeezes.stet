// The prices that a products file turns thin on its starting day.
import fields
import ../agreements { Agreements }
import ../book { Book }
import ../catalog { Customer, CustomerId, Order, Product, ProductId }
import ../days { Day }
import ../money { Percent, Price, Quantity, Rate }
import ../pricing { quote }
import ../shortlist { Shortlist, is_shortlist }

part lemmas/squeezes

// A customer's price for a product, from a quantity up.
pub data Squeeze {
  customer_id: CustomerId,
  product_id: ProductId,
  customer: Text,
  product: Text,
  quantity: Quantity,
  price: Price,
  margin: Percent?,
}

pub Squeeze is fields.Fields

// `products` begins with the book's own, as the file leaves them, and goes on with the new ones.
pub fn find(book: Book, products: [Product], day: Day) -> List<Squeeze> {
  // No order that turns thin is left out, and nothing is made up.
  claim every at, now in products { are_complete(result, book, book.products.get(at), now, day) }
  claim every it in result {
    any at, now in products { it.is_true_on(book, book.products.get(at), now, day) }
  }

  var found = List<Squeeze>()
  for at, now in products {
    found.append(on_product(book, book.products.get(at), now, day))
  }

  found
}

fn on_product(book: Book, was: read Product?, now: Product, day: Day) -> List<Squeeze> {
  claim are_complete(result, book, was, now, day)
  claim every it in result { it.is_true_on(book, was, now, day) }

  if was is some(known) and known == now {
    proof same_product_is_no_thinner(book, known, now, day)
    return []
  }

  // A new category brings other agreements.
  old_list = Shortlist(book.agreements, was else now, day)
  new_list = Shortlist(book.agreements, now, day)
  var found = List<Squeeze>()
  for customer in book.customers {
    (before, after) = (old_list.for_customer(customer), new_list.for_customer(customer))
    sale = Sale { before, after, customer, was, now, day, floor: book.margin_floor }
    proof same_squeezes(sale, Sale.whole(book, customer, was, now, day))
    found.append(sale.squeezes())
  }

  found
}

// One product's sale to one customer, without the file and with it. A new product has no `was`.
data Sale {
  before: read Agreements,
  after: read Agreements,
  customer: read Customer,
  was: read Product?,
  now: read Product,
  day: Day,
  floor: Rate,
}

fn Sale.order(self, product: Product, quantity: Quantity) -> Order {
  Order { customer: @customer, product, quantity, day: @day }
}

fn Sale.squeezes(self) -> List<Squeeze> {
  claim every quantity: Quantity { @is_shown_in(result, quantity) }
  claim every it in result { it.is_true(self) }

  old_breaks = pricing.breaks(@before, @customer, @was else @now)
  new_breaks = pricing.breaks(@after, @customer, @now)
  tried = (old_breaks + new_breaks.filter(quantity => not old_breaks.has(quantity))).sorted()
  var found = List<Squeeze>()
  for at, quantity in tried {
    invariant every it in found { it.is_true(self) and tried[..at].has(it.quantity) }
    invariant every done in tried[..at] { @is_shown_in(found, done) }

    if @squeeze(quantity) is some(it) and found.all(seen => seen.price != it.price) {
      found.push(it)
    }
  }

  prove every quantity: Quantity { @is_shown_in(found, quantity) } by {
    from = pricing.last_break(tried, quantity)
    pricing.same_since_break(@before, @order(@was else @now, quantity), tried, from)
    pricing.same_since_break(@after, @order(@now, quantity), tried, from)
    prove @is_shown_in(found, from)
  }

  found
}

fn Sale.squeeze(self, quantity: Quantity) -> Squeeze? {
  claim (result is not none) == @turns_thin(quantity)
  claim if result is some(it) { it.quantity == quantity and it.is_true(self) }

  (price, cost) = (quote(@after, @order(@now, quantity)).price, @now.cost.on(@day))
  if not money.is_thin(price, cost, @floor) { return none }
  if @was is some(was)
      and money.is_thin(quote(@before, @order(was, quantity)).price, was.cost.on(@day), @floor) {
    return none
  }

  Squeeze {
    customer_id: @customer.id,
    product_id: @now.id,
    customer: @customer.name,
    product: @now.name,
    quantity,
    price,
    margin: money.margin(price, cost),
  }
}

spec fn Sale.price(self, quantity: Quantity) -> Price {
  quote(@after, @order(@now, quantity)).price
}

spec fn Sale.turns_thin(self, quantity: Quantity) -> Bool {
  was_thin = @was is some(was)
    and money.is_thin(quote(@before, @order(was, quantity)).price, was.cost.on(@day), @floor)
  money.is_thin(@price(quantity), @now.cost.on(@day), @floor) and not was_thin
}

// A price is listed once, at the smallest order that it turns thin for.
spec fn Sale.is_shown_in(self, found: [Squeeze], quantity: Quantity) -> Bool {
  not @turns_thin(quantity) or any it in found {
    (it.customer_id, it.product_id) == (@customer.id, @now.id)
      and it.quantity <= quantity
      and it.price == @price(quantity)
  }
}

spec fn Squeeze.is_true(self, sale: Sale) -> Bool {
  (@customer_id, @customer) == (sale.customer.id, sale.customer.name)
    and (@product_id, @product) == (sale.now.id, sale.now.name)
    and sale.turns_thin(@quantity)
    and @price == sale.price(@quantity)
    and @margin == money.margin(@price, sale.now.cost.on(sale.day))
}

spec fn Sale.whole(
  book: Book,
  customer: Customer,
  was: read Product?,
  now: Product,
  day: Day,
) -> Sale {
  Sale {
    before: book.agreements,
    after: book.agreements,
    customer,
    was,
    now,
    day,
    floor: book.margin_floor,
  }
}

spec fn are_complete(
  found: [Squeeze],
  book: Book,
  was: read Product?,
  now: Product,
  day: Day,
) -> Bool {
  every customer in book.customers {
    every quantity: Quantity {
      Sale.whole(book, customer, was, now, day).is_shown_in(found, quantity)
    }
  }
}

spec fn Squeeze.is_true_on(self, book: Book, was: read Product?, now: Product, day: Day) -> Bool {
  any customer in book.customers { @is_true(Sale.whole(book, customer, was, now, day)) }
}
