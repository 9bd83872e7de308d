// The screen on which a bulk increase is previewed and applied.
import unicode
import widgets/toasts
import ../rules/book { Book }
import ../rules/increase { Increase }
import ../rules/preview { Line }
import ../store
import ../store/calendar
import ./applied_increases { AppliedIncreases }
import ./asking { ask_and_change }
import ./impact { Impact }
import ./increase_form { IncreaseForm }
import ./layout { Layout }
import ./margin_floor { MarginFloor }
import ./words { increase_summary }

// The lines are here and not in a live value of Impact's, which would work them out three times
// over.
type Preview = ready(plan: Increase, after: Book, lines: List<Line>) | waiting(Text)

fn current_preview(has_unpicked_text: Bool) -> Preview {
  plan = increase_form.planned(has_unpicked_text) catch lack { return :waiting(lack.message) }
  after = store.book.increased(plan, calendar.today) catch refusal {
    return :waiting(refusal_text(refusal))
  }

  :ready(plan, after, preview.lines(store.book, after, plan))
}

table refusal_text(refusal: increase.Refusal) -> Str {
  :in_the_past    => "An increase can't start before today."
  :over_the_limit => "That would take an amount over $1,000,000."
}

action apply(shown: Preview) {
  skip if running

  :ready(plan, _, _) = shown else return
  previewed = copy store.book
  is_applied = await ask_and_change(
    previewed,
    "Apply this increase?",
    detail: "{increase_summary(plan)}.",
    accept: "Apply",
    if_changed: "The book changed in another tab. Check the preview again.",
    make_change: book => book = previewed.increased(plan, calendar.today),
  ) catch refusal {
    return toasts.show(refusal_text(refusal), kind: :warning)
  }

  if not is_applied { return }
  toasts.show("The increase has been applied.", kind: :success)

  // Otherwise the same increase would be on offer again, on top of itself.
  increase_form.clear_rises()
}

view BulkIncrease() at "/increase" in Layout {
  // What's typed in "On" and not picked yet. Like the field's text, it goes when the screen does.
  var search = ""
  live has_unpicked_text = not unicode.trim(@search).is_empty()
  live shown = current_preview(@has_unpicked_text)

  <title>"Bulk increase · Pricebook"</title>
  <div class="with-sidebar shows-both">
    <aside aria-label="The increase">
      <IncreaseForm
        search={edit @search}
        is_ready={@shown is :ready(_, _, _)}
        on.apply={apply(@shown)}
      />
      <MarginFloor/>
      if not store.book.increases.is_empty() { <AppliedIncreases/> }
    </aside>
    <article>
      <hgroup>
        <h1>"Whom would it really reach?"</h1>
        <p>
          "Nothing changes until you apply it. Even then, promises stay, and so do net prices that you gave a last day."
        </p>
      </hgroup>
      match @shown {
        :ready(plan, after, lines) => <Impact lines={lines} after={after} plan={plan}/>
        :waiting(message) => <p class="empty" role="status">{message}</p>
      }
    </article>
  </div>
}
