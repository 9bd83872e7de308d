// What the editor says about an agreement while it's being written.
import ../rules/agreement { AgreementId }
import ../rules/agreement_form { Form }
import ../rules/book { Book }
import ../rules/breaches
import ../rules/days { Day }
import ../rules/idle
import ../rules/money
import ../rules/succession
import ./agreement_words { gap_text, refusal_text }
import ./words

// A gap or a refusal stops the save, and a warning doesn't. `breach` warns of a broken promise.
// `takeover` gives the net price that follows this one.
pub data Advice {
  gap: Text? = none,
  refusal: Text? = none,
  breach: Text? = none,
  warnings: List<Text> = [],
  takeover: Text? = none,
}

pub fn advice_on(book: Book, id: AgreementId?, form: Form, today: Day) -> Advice {
  var advice = advice_on_saving(book, id, form, today)
  typed = form.so_far() catch _ { return advice }
  next = succession.successor(book.agreements, typed) else return advice
  advice.takeover = words.takeover(next)
  if succession.first_fall(typed, next) is some(fall) {
    name = if fall.quantity == 1 { "net price" } else { "net price for {fall.quantity} units" }
    advice.warnings.push(words.fall_warning(name, fall.amount, next.period.first))
  }

  advice
}

fn advice_on_saving(book: Book, id: AgreementId?, form: Form, today: Day) -> Advice {
  new = form.agreement() catch gap { return Advice { gap: gap_text(gap) } }
  if not book.has_buyers(new.buyers) { return Advice { gap: gap_text(:buyers) } }
  if not book.has_goods(new.goods) { return Advice { gap: gap_text(:goods) } }

  var trial = copy book
  saved = trial.agreements.save(id, new) catch refusal {
    return Advice { refusal: refusal_text(book, refusal) }
  }

  var warnings = List<Text>()
  if idle.reason(trial, saved, today) is some(reason) {
    warnings.push("From today on, this would never apply. {words.why_idle(trial, reason)}")
  }

  if new.kind != :discount
      and new.goods is :product(product_id)
      and book.product(product_id) is some(product) {
    cost = product.cost.on(max(today, new.period.first))
    if new.tiers.any(tier => money.is_thin(tier.amount, cost, book.margin_floor)) {
      warnings.push(
        "At a cost of {words.dollars(cost)}, the margin is under {words.percent(book.margin_floor)}."
      )
    }
  }

  breach = breaches.find(book, trial, today).map(found => words.breach_warning(book, found))
  Advice { breach, warnings }
}
