// Who buys, and what they buy.
import ./days { Day }
import ./money { Price, Quantity }
import ./schedule { Schedule }

pub type GroupId = distinct Int
pub type CustomerId = distinct Int
pub type ProductId = distinct Int

pub data Group { key id: GroupId, name: Text }

// A customer is in at most one group, and a product is in one category. Otherwise two agreements
// of equal rank could meet in one order without overlapping on paper.
pub data Customer { key id: CustomerId, name: Text, group: GroupId? = none }

pub data Product { key id: ProductId, name: Text, category: Text, list: Schedule, cost: Schedule }

// Everything that a price depends on.
pub data Order { customer: read Customer, product: read Product, quantity: Quantity, day: Day }

pub fn Order.list_price(self) -> Price { @product.list.on(@day) }
pub fn Order.cost(self) -> Price { @product.cost.on(@day) }
