// Why an order has its price, and what's going to happen to that price.
import ./agreement { Agreement, AgreementId }
import ./agreements { Agreements }
import ./catalog { Order }
import ./cliffs { Cliff }
import ./days { Day }
import ./money { Price, Quantity }
import ./pricing { Quote, Step, quote }

pub data Story {
  quantity: Quantity,
  price: Price,
  list: Price,
  cost: Price,
  winner: Agreement?,
  candidates: List<Candidate>,
  changes: List<Change>,
  steps: List<Step>,
  cliffs: List<Cliff>,
}

pub fn story(all: Agreements, order: Order) -> Story {
  claim result.price == quote(all, order).price

  // The agreement that it names is the one that set the price.
  claim result.winner == if quote(all, order).source is some(id) { all.by_id.get(id) } else { none }
  claim are_candidates(result.candidates, all, order)
  claim result.quantity == order.quantity
  claim result.list == order.product.list.on(order.day)
  claim result.cost == order.product.cost.on(order.day)

  found = candidates(all, order)
  Story {
    quantity: order.quantity,
    price: quote(all, order).price,
    list: order.list_price(),
    cost: order.cost(),
    winner: found.first_where(it => it.verdict == :applies)?.agreement,
    candidates: found,
    changes: changes_ahead(all, order),
    steps: pricing.steps(all, order.customer, order.product, order.day),
    cliffs: cliffs.find(all, order.customer, order.product, order.day),
  }
}

pub type Verdict =
  | applies
  | outranked(would_give: Price)
  | needs(Quantity)
  | starts(Day)
  | ended(Day)

pub data Candidate { key id: AgreementId, agreement: Agreement, verdict: Verdict }

spec fn are_candidates(found: [Candidate], all: Agreements, order: Order) -> Bool {
  (every it in found { it.is_judged_rightly(all, order) }) and every id, one in all.by_id {
    not one.is_for(order.customer, order.product) or found.any(it => it.id == id)
  }
}

spec fn Candidate.is_judged_rightly(self, all: Agreements, order: Order) -> Bool {
  one = all.by_id.get(@id) else return false
  if @agreement != one or not one.is_for(order.customer, order.product) { return false }
  if quote(all, order).source == @id { return @verdict == :applies }
  match @verdict {
    :applies => false
    :outranked(price) => one.covers(order) and price == one.price(order)
    :needs(quantity) =>
      one.period.has(order.day) and order.quantity < quantity and one.minimum() == quantity
    :starts(day) => order.day < day and one.period.first == day
    :ended(day) => order.day > day and one.period.last == day
  }
}

// Every agreement that's for this customer and this product, with the highest rank first.
fn candidates(all: Agreements, order: Order) -> List<Candidate> {
  claim are_candidates(result, all, order)

  winner = all.winner(order)
  var found = List<Candidate>()
  for id, one in all.by_id {
    invariant every it in found { it.is_judged_rightly(all, order) }
    invariant every other_id, other in all.by_id {
      _rest.has(other_id)
        or not other.is_for(order.customer, order.product)
        or found.any(it => it.id == other_id)
    }

    if not one.is_for(order.customer, order.product) { continue }
    verdict = if winner == id { Verdict.applies } else { why_not(one, order) }
    found.push(Candidate { id, agreement: copy one, verdict })
  }

  found.sorted_by(it => (-it.agreement.rank(), it.agreement.period.first))
}

fn why_not(one: Agreement, order: Order) -> Verdict {
  proved require one.flaw() is none

  if one.covers(order) { return :outranked(one.price(order)) }
  if one.period.last is some(last) and last < order.day { return :ended(last) }
  if one.period.first > order.day { return :starts(one.period.first) }
  :needs(one.minimum())
}

pub data Change { key day: Day, quote: Quote }

// Each later day on which the same order would get another price, or get it for another reason.
fn changes_ahead(all: Agreements, order: Order) -> List<Change> {
  var found = List<Change>(), latest = quote(all, order)
  for day in pricing.turning_days(all, order.customer, order.product, order.day) {
    next = quote(all, Order { ..order, day })
    if next != latest { found.push(Change { day, quote: next }) }
    latest = next
  }

  found
}
