// A quote reads every agreement that it's given, so a search of many orders prices each sale among
// a shortlist. Each search does that in the same way:
//
// 1. It makes a `Shortlist` for the product. If it's to try many orders for each of many customers,
//    it narrows that further, by `for_customer`.
// 2. It searches a `Sale` that has those agreements, as if they were all that the book had.
// 3. Its claims are about `Sale.whole`, which has all of the book's. One lemma of its own, such as
//    `same_lines`, shows from `same_quote` that both sales give the same answers.
//
// idle.stet does the same, but has no need of a `Sale`.
import ./agreements { Agreements }
import ./catalog { Customer, Order, Product }
import ./days { Day }
import ./pricing { quote }

// `agreements` has those of `all` that are on the product, and haven't ended before `from`.
pub type Shortlist {
  pub readonly all: read Agreements,
  pub readonly product: read Product,
  pub readonly from: Day,
  pub readonly agreements: Agreements,
}
  claim @agreements.is_part_of(@all)
  claim every id, one in @all.by_id {
    @agreements.by_id.has(id) == (one.goods.has(@product) and @from <= (one.period.last else @from))
  }

pub fn Shortlist.new(all: Agreements, product: Product, from: Day) -> Shortlist {
  agreements = all.filter((_, one) => one.goods.has(product) and not one.period.ends_before(from))
  Shortlist { all, product, from, agreements }
}

pub fn Shortlist.for_customer(self, customer: Customer) -> Agreements {
  claim is_shortlist(result, @all, customer, @product, @from)
  claim every id, one in @agreements.by_id { result.by_id.has(id) == one.buyers.has(customer) }

  @agreements.filter((_, one) => one.buyers.has(customer))
}

pub spec fn Shortlist.is_from(self, all: Agreements, from: Day) -> Bool {
  identical(@all, all) and @from == from
}

// Whether `fewer` are some of `all`, and include each that's for this customer and product on
// `from` or later.
pub spec fn is_shortlist(
  fewer: Agreements,
  all: Agreements,
  customer: Customer,
  product: Product,
  from: Day,
) -> Bool {
  fewer.is_part_of(all) and every id, one in all.by_id {
    fewer.by_id.has(id) or not one.is_for(customer, product) or one.period.ends_before(from)
  }
}

// Agreements for other customers or products make no difference to a quote, nor do ended ones.
pub proof fn same_quote(fewer: Agreements, all: Agreements, order: Order, from: Day) {
  require is_shortlist(fewer, all, order.customer, order.product, from) and order.day >= from
  claim fewer.winner(order) == all.winner(order) and quote(fewer, order) == quote(all, order)

  prove fewer.winner(order) == all.winner(order)
}
