// What one customer pays for each product.
import csv
import fields
import ./agreement { Kind }
import ./book { Book }
import ./catalog { Customer, Order, ProductId }
import ./days { Day }
import ./money { Percent, Price, Quantity, Usd }
import ./pricing { Step }
import ./shortlist { Shortlist }

// With no `kind`, the price is the list price. `next_step` is where a larger order's price changes.
pub data Line {
  id: ProductId,
  product: Text,
  category: Text,
  list: Price,
  price: Price,
  total: Usd,
  kind: Kind?,
  agreement: Text,
  last_day: Day?,
  margin: Percent?,
  is_thin: Bool,
  next_step: Step?,
}

pub Line is fields.Fields

pub fn lines(book: Book, customer: Customer, quantity: Quantity, day: Day) -> List<Line> {
  claim result.size == book.products.size
  claim every at, product in book.products {
    result[at].describes(book, Order { customer, product, quantity, day })
  }

  book.products.map(product => line(book, Order { customer, product, quantity, day }))
}

spec fn Line.describes(self, book: Book, order: Order) -> Bool {
  (@id, @product, @category) == (order.product.id, order.product.name, order.product.category)
    and @list == order.product.list.on(order.day)
    and @price == pricing.quote(book.agreements, order).price
    and @total.units == @price.units * order.quantity
    and pricing.credits(book.agreements, order, @kind, @agreement, @last_day)
    and @margin == money.margin(@price, order.product.cost.on(order.day))
    and @is_thin == money.is_thin(@price, order.product.cost.on(order.day), book.margin_floor)
}

fn line(book: Book, order: Order) -> Line {
  claim result.describes(book, order)

  quote = pricing.quote(book.agreements, order)
  source = book.agreement(quote.source)
  deals = Shortlist(book.agreements, order.product, order.day).agreements
  steps = pricing.steps(deals, order.customer, order.product, order.day)
  Line {
    id: order.product.id,
    product: order.product.name,
    category: order.product.category,
    list: order.list_price(),
    price: quote.price,
    total: quote.price * order.quantity,
    kind: source?.kind,
    agreement: source?.name else "List price",
    last_day: source?.agreed_last_day(),
    margin: money.margin(quote.price, order.cost()),
    is_thin: money.is_thin(quote.price, order.cost(), book.margin_floor),
    next_step: steps.first_where(
      step => step.quantity > order.quantity and step.quote.price != quote.price
    ),
  }
}

// The sheet as a file to send to the customer, so it leaves out margins and agreements' names.
pub fn to_csv(sheet: [Line], quantity: Quantity) -> Text {
  var out = csv.Writer.for_people(',')
  out.write_row(["Product", "Category", "Quantity", "List price", "Your price", "Total"])
  for one in sheet {
    out.write_row([
      copy one.product,
      copy one.category,
      "{quantity}",
      "{one.list}",
      "{one.price}",
      "{one.total}",
    ])
  }

  out.take_text()
}
