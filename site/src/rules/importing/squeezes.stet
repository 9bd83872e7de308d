// The prices that a products file turns thin on its starting day.
import fields
import ../agreements { Agreements }
import ../book { Book }
import ../catalog { Customer, CustomerId, Order, Product, ProductId }
import ../days { Day }
import ../money { Percent, Price, Quantity, Rate }
import ../pricing { quote }

// A customer's price for a product, from a quantity up.
pub data Squeeze {
  customer_id: CustomerId,
  product_id: ProductId,
  customer: Text,
  product: Text,
  quantity: Quantity,
  price: Price,
  margin: Percent?,
}

pub Squeeze is fields.Fields

// `products` begins with the book's own, as the file leaves them, and goes on with the new ones.
pub fn find(book: Book, products: [Product], day: Day) -> List<Squeeze> {
  var found = List<Squeeze>()
  for at, now in products {
    found.append(on_product(book, book.products.get(at), now, day))
  }

  found
}

fn on_product(book: Book, was: read Product?, now: Product, day: Day) -> List<Squeeze> {
  if was == now { return [] }

  // A new category brings other agreements.
  (old_deals, new_deals) = (book.agreements.only_on(was else now), book.agreements.only_on(now))
  var found = List<Squeeze>()
  for customer in book.customers {
    (before, after) = (old_deals.only_for(customer), new_deals.only_for(customer))
    sale = Sale { before, after, customer, was, now, day, floor: book.margin_floor }
    found.append(sale.squeezes())
  }

  found
}

// One product's sale to one customer, without the file and with it. A new product has no `was`.
data Sale {
  before: read Agreements,
  after: read Agreements,
  customer: read Customer,
  was: read Product?,
  now: read Product,
  day: Day,
  floor: Rate,
}

fn Sale.order(self, product: Product, quantity: Quantity) -> Order {
  Order { customer: @customer, product, quantity, day: @day }
}

fn Sale.squeezes(self) -> List<Squeeze> {
  old_breaks = pricing.breaks(@before, @customer, @was else @now)
  new_breaks = pricing.breaks(@after, @customer, @now)
  tried = (old_breaks + new_breaks.filter(quantity => not old_breaks.has(quantity))).sorted()
  var found = List<Squeeze>()
  for quantity in tried {
    if @squeeze(quantity) is some(it) and found.all(seen => seen.price != it.price) {
      found.push(it)
    }
  }

  found
}

fn Sale.squeeze(self, quantity: Quantity) -> Squeeze? {
  (price, cost) = (quote(@after, @order(@now, quantity)).price, @now.cost.on(@day))
  if not money.is_thin(price, cost, @floor) { return none }
  if @was is some(was)
      and money.is_thin(quote(@before, @order(was, quantity)).price, was.cost.on(@day), @floor) {
    return none
  }

  Squeeze {
    customer_id: @customer.id,
    product_id: @now.id,
    customer: @customer.name,
    product: @now.name,
    quantity,
    price,
    margin: money.margin(price, cost),
  }
}
