// The increases that have been applied, of which the last may be withdrawn.
import locale
import widgets/toasts
import ../rules/book { Book }
import ../rules/increase { Increase }
import ../rules/withdrawal
import ../store
import ../store/calendar
import ./asking { ask_and_change }
import ./words { increase_summary }

fn withdrawal_detail(book: Book, plan: Increase) -> Text {
  text = "{increase_summary(plan)}. List prices, costs and net prices go back to what they were."
  names = withdrawal.edited_products(book).map(product => "“{product.name}”")
  match names.size {
    0 => text
    1 => "{text} But {names[0]} has been changed by hand since, and stays as it is."
    else => "{text} But {locale.list(names)} have been changed by hand since, and stay as they are."
  }
}

action withdraw() {
  skip if running

  asked_about = copy store.book
  plan = asked_about.increases.last() else return
  is_withdrawn = await ask_and_change(
    asked_about,
    "Withdraw this increase?",
    detail: withdrawal_detail(asked_about, plan),
    accept: "Withdraw it",
    if_changed: "The book changed in another tab, so nothing was withdrawn.",
    make_change: book => book = withdrawal.withdrawn(asked_about, calendar.today),
    is_destructive: true,
  ) catch refusal {
    return toasts.show(refusal.message, kind: :warning)
  }

  if is_withdrawn {
    toasts.show("The increase has been withdrawn.", kind: :success)
  }
}

pub view AppliedIncreases() {
  <section class="applied">
    <h2>"Already applied"</h2>
    for at, plan in reverse store.book.increases key at {
      <small>{increase_summary(plan)}</small>
      if withdrawal.refusal(store.book, at, calendar.today) is some(refusal) {
        <p class="muted">{refusal.message}</p>
      } else {
        <button class="small" on.click={withdraw()}>"Withdraw"</button>
      }
    }
  </section>
}
