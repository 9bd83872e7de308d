// How amounts, days and the things in the book are put into words.
import locale
import time
import ../rules/agreement { Agreement, Buyers, Goods, Kind, Tier }
import ../rules/book { Book }
import ../rules/breaches { Breaches }
import ../rules/catalog { GroupId }
import ../rules/days { Day, Period }
import ../rules/idle
import ../rules/increase { Increase }
import ../rules/money { Percent, Usd }

pub fn dollars(amount: Usd) -> Text { locale.money(amount, "USD") }
pub fn percent(rate: Percent) -> Text { "{locale.number(rate)}%" }
pub fn date(day: Day) -> Text { locale.date(time.Date.from_day_number(day)) }

pub fn group_name(book: Book, id: GroupId?) -> Text {
  book.group(id else return "No group")?.name else "A deleted group"
}

pub fn by_name<T: Copy + Owned>(items: [T], name_of: fn(T) -> Text) -> List<T> {
  var sorted: List<T> = copy items
  locale.sort_by(edit sorted, name_of)
  sorted
}

pub fn buyers_name(book: Book, buyers: Buyers) -> Text {
  match buyers {
    :everyone => "Everyone"
    :group(id) => group_name(book, id)
    :customer(id) => book.customer(id)?.name else "A deleted customer"
  }
}

pub fn goods_name(book: Book, goods: Goods) -> Text {
  match goods {
    :everything => "All products"
    :category(name) => name
    :product(id) => book.product(id)?.name else "A deleted product"
  }
}

pub fn amount(kind: Kind, tier: Tier) -> Text {
  if kind == :discount { "{locale.number(tier.amount)}% off" } else { dollars(tier.amount) }
}

// Such as "8% off, 12% off from 12".
pub fn terms(one: Agreement) -> Text {
  parts = one.tiers.sorted_by(tier => tier.quantity).map(tier => {
    amount(one.kind, tier) + if tier.quantity == 1 { "" } else { " from {tier.quantity}" }
  })

  parts.join(", ")
}

pub fn period(span: Period) -> Text {
  if span.last is some(last) {
    "{date(span.first)} to {date(last)}"
  } else {
    "From {date(span.first)}"
  }
}

// Such as "5% on 16 products from Apr 1, 2027, net prices included".
pub fn increase_summary(plan: Increase) -> Text {
  var text = "{percent(plan.rise.rate)} on {plan.products.size.with_noun("product", "products")}"
  text += " from {date(plan.start)}"
  if plan.raises_net_prices { text += ", net prices included" }
  if plan.cost_rate > 0 { text += ", with costs up {percent(plan.cost_rate)}" }
  text
}

pub fn why_idle(book: Book, reason: idle.Reason) -> Text {
  match reason {
    :ended => "It has ended."
    :no_customers => "It has no customers."
    :no_products => "It has no products."
    :outranked(rivals) => {
      names = rivals.filter_map(id => "“{(try book.agreement(id)).name}”")
      "It's always outranked, by {some_of(names)}."
    }
  }
}

// The book is the one from before the change that would break the promises.
pub fn breach_warning(book: Book, found: Breaches) -> Text {
  first = found.earliest
  promise = book.agreement(first.promised.source) else panic("a breach is of a promise in the book")
  customer = buyers_name(book, :customer(first.customer))
  order = with_minimum(goods_name(book, :product(first.product)), first.quantity)
  others = match found.other_customers {
    0 => "No other customer is"
    count => count.with_noun("other customer is", "other customers are")
  }

  "{customer}'s {dollars(first.promised.price)} under “{promise.name}” becomes {dollars(first.price)} "
    + "on {date(first.day)}, which breaks a promise on {order}. {others} hit."
}

pub fn fall_warning(name: Str, to: Usd, day: Day) -> Text {
  "This {name} would fall to {dollars(to)} on {date(day)}, as already planned."
}

pub fn takeover(next: Agreement) -> Text {
  "Another net price takes over on {date(next.period.first)}: {terms(next)}."
}

// Names up to three, and counts the rest.
pub fn some_of(names: [Text]) -> Text {
  if names.size <= 3 {
    locale.list(names)
  } else {
    "{names[..2].join(", ")}, and {names.size - 2} others"
  }
}

pub fn with_minimum(product: Str, quantity: Int) -> Text {
  if quantity == 1 { product } else { "{product} · {quantity} or more" }
}
