import messages
import ../rules/agreement { Agreement }
import ../rules/fixtures { Few, Sketch, book_with, jam, sketched, tea }
import ../rules/increase { Increase }

with Intl = messages.English {}

fn amount_at(one: Agreement, quantity: Int) -> money.Price? {
  (try one.tiers.filter(tier => tier.quantity <= quantity).max_by(tier => tier.quantity)).amount
}

// Whether some order costs less on the day after an increase ends this net price.
fn falls_back(book: Book, one: Agreement) -> Bool {
  last = one.period.last else return false
  one.is_ended_by_increase and book.agreements.by_id.any((_, next) => {
    (next.kind, next.buyers, next.goods) == (one.kind, one.buyers, one.goods)
      and next.period.first == last + 1
      and any quantity in 1..=8 {
        amount_at(one, quantity) is some(was)
          and amount_at(next, quantity) is some(now)
          and now < was
      }
  })
}

test "the editor warns of a fall exactly when what's typed would fall back" (
  sketches: List<Sketch>,
  start: Few,
  typed: Sketch,
) {
  plan = Increase {
    start,
    products: Set.of([tea().id, jam().id]),
    rise: money.Rise { rate: 5 },
    raises_net_prices: true,
  }

  book = book_with(sketched(sketches)).increased(plan, 0)
  for id, one in book.agreements.by_id {
    edited = Agreement { ..one, tiers: typed.agreement().tiers }
    if edited.flaw() is not none { continue }
    warnings = advice_on(book, id, Form.from(edited), 0).warnings
    expect warnings.any(text => text.contains("would fall")) == falls_back(book, edited)
  }
}
