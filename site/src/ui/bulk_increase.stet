// The screen on which a bulk increase is planned, previewed, applied and withdrawn.
import locale
import text_search
import time { Date }
import unicode
import widgets/combobox { MultiSelect, Option }
import widgets/toasts
import ../rules/agreement { Goods }
import ../rules/book { Book }
import ../rules/increase { Increase }
import ../rules/money { Rate, Rise, Rounding }
import ../rules/preview { Line }
import ../rules/withdrawal
import ../store
import ../store/calendar
import ../store/rename_log { following_pick }
import ./asking { ask_and_change }
import ./impact { Impact }
import ./layout { Layout }
import ./margin_floor { MarginFloor }
import ./pickers { goods_choices }
import ./words { date, percent }

// The plan is kept while someone looks at other screens.
var rate: Rate? = 5
var cost_rate: Rate? = 0
var start: Date? = Date.from_day_number(calendar.today).with_day(1).plus_months(1)
var rounding = Rounding.cent
var raises_net_prices = false
live on_field = following_pick()
live picked = @on_field.goods

fn option_for(goods: Goods) -> Option {
  value = match goods {
    :everything => "everything"
    :category(name) => "category {name}"
    :product(id) => "product {Int(id)}"
  }

  Option { value, label: words.goods_name(store.book, goods) }
}

fn set_picked(options: [Option]) {
  known = @picked + goods_choices(store.book).map(choice => copy choice.value)
  @on_field.set(
    options.filter_map(
      option => copy known.first_where(goods => option_for(goods).value == option.value)
    )
  )
}

live products = store.book.products.filter(
  product => @picked.is_empty() or @picked.any(goods => goods.has(product))
)

// The lines are here and not in a live value of Impact's, which would work them out three times
// over.
type Preview = ready(plan: Increase, after: Book, lines: List<Line>) | waiting(Text)

fn current_preview(has_unpicked_text: Bool) -> Preview {
  if has_unpicked_text {
    return :waiting("Pick what you've typed in “On” from its list, or clear it.")
  }

  rise = Rise {
    rate: @rate else return :waiting("Enter a rise from 0 to 100% to see whom it would reach."),
    rounding: @rounding,
  }

  costs = @cost_rate else return :waiting("Enter a rise in your costs from 0 to 100%.")
  first_day = @start else return :waiting("Choose the day on which it starts.")
  if rise.rate == 0 and costs == 0 { return :waiting("A rise of 0% would change nothing.") }
  if @products.is_empty() { return :waiting("There are no products to raise.") }

  plan = Increase {
    start: first_day.day_number(),
    products: Set.of(@products.map(product => product.id)),
    rise,
    cost_rate: costs,
    raises_net_prices: @raises_net_prices,
  }

  after = store.book.increased(plan, calendar.today) catch refusal {
    return :waiting(refusal_text(refusal))
  }

  :ready(plan, after, preview.lines(store.book, after, plan))
}

table refusal_text(refusal: increase.Refusal) -> Str {
  :in_the_past    => "An increase can't start before today."
  :over_the_limit => "That would take an amount over $1,000,000."
}

fn describe(plan: Increase) -> Text {
  var text = "{percent(plan.rise.rate)} on {plan.products.size.with_noun("product", "products")}"
  text += " from {date(plan.start)}"
  if plan.raises_net_prices { text += ", net prices included" }
  if plan.cost_rate > 0 { text += ", with costs up {percent(plan.cost_rate)}" }
  text
}

action apply(shown: Preview) {
  skip if running

  :ready(plan, _, _) = shown else return
  previewed = copy store.book
  is_applied = await ask_and_change(
    previewed,
    "Apply this increase?",
    detail: "{describe(plan)}.",
    accept: "Apply",
    if_changed: "The book changed in another tab. Check the preview again.",
    make_change: book => book = previewed.increased(plan, calendar.today),
  ) catch refusal {
    return toasts.show(refusal_text(refusal), kind: :warning)
  }

  if not is_applied { return }
  toasts.show("The increase has been applied.", kind: :success)

  // Otherwise the same increase would be on offer again, on top of itself.
  (@rate, @cost_rate) = (none, 0)
}

fn withdrawal_detail(book: Book, plan: Increase) -> Text {
  text = "{describe(plan)}. List prices, costs and net prices go back to what they were."
  names = withdrawal.edited_products(book).map(product => "“{product.name}”")
  match names.size {
    0 => text
    1 => "{text} But {names[0]} has been changed by hand since, and stays as it is."
    else => "{text} But {locale.list(names)} have been changed by hand since, and stay as they are."
  }
}

action withdraw() {
  skip if running

  asked_about = copy store.book
  plan = asked_about.increases.last() else return
  is_withdrawn = await ask_and_change(
    asked_about,
    "Withdraw this increase?",
    detail: withdrawal_detail(asked_about, plan),
    accept: "Withdraw it",
    if_changed: "The book changed in another tab, so nothing was withdrawn.",
    make_change: book => book = withdrawal.withdrawn(asked_about, calendar.today),
    is_destructive: true,
  ) catch refusal {
    return toasts.show(refusal.message, kind: :warning)
  }

  if is_withdrawn {
    toasts.show("The increase has been withdrawn.", kind: :success)
  }
}

view BulkIncrease() at "/increase" in Layout {
  // What's typed in "On" and not picked yet. Like the field's text, it goes when the screen does.
  var search = ""
  live has_unpicked_text = not unicode.trim(@search).is_empty()
  live shown = current_preview(@has_unpicked_text)

  <title>"Bulk increase · Pricebook"</title>
  <div class="with-sidebar shows-both">
    <aside aria-label="The increase">
      <Plan search={edit @search} is_ready={@shown is :ready(_, _, _)} on.apply={apply(@shown)}/>
    </aside>
    <article>
      <hgroup>
        <h1>"Whom would it really reach?"</h1>
        <p>
          "Nothing changes until you apply it. Even then, promises stay, and so do net prices that you gave a last day."
        </p>
      </hgroup>
      match @shown {
        :ready(plan, after, lines) => <Impact lines={lines} after={after} plan={plan}/>
        :waiting(message) => <p class="empty" role="status">{message}</p>
      }
    </article>
  </div>
}

view Plan(edit search: Text, is_ready: Bool, on.apply) {
  live offered =
    goods_choices(store.book).filter(choice => text_search.contains(choice.label, @search))

  <form on.submit={on.apply()}>
    <label>"Raise prices by, in %" <input inputmode="decimal" value={edit @rate}/></label>
    <div class="stack tight">
      <label for="raised-goods">"On"</label>
      <MultiSelect
        id="raised-goods"
        placeholder={if @picked.is_empty() { "All products" } else { "" }}
        chosen={@picked.map(goods => option_for(goods))}
        options={@offered[..min(@offered.size, 100)].map(choice => option_for(choice.value))}
        on.search={@search = value}
        on.change={set_picked(value)}
      />
    </div>
    <label>"Starting" <input type="date" value={edit @start}/></label>
    <label>
      "Round new prices"
      <select value={edit @rounding}>
        for choice in Rounding.all { <option value={choice.name}>{choice.label}</option> }
      </select>
    </label>
    <label>"Your costs rise by, in %" <input inputmode="decimal" value={edit @cost_rate}/></label>
    <label>
      <input type="checkbox" role="switch" checked={edit @raises_net_prices}/>"Raise net prices too"
    </label>
    <button class="primary" disabled={not is_ready}>"Apply increase"</button>
  </form>
  <MarginFloor/>
  if not store.book.increases.is_empty() { <Applied/> }
}

view Applied() {
  <section class="applied">
    <h2>"Already applied"</h2>
    for at, plan in reverse store.book.increases key at {
      <small>{describe(plan)}</small>
      if withdrawal.refusal(store.book, at, calendar.today) is some(refusal) {
        <p class="muted">{refusal.message}</p>
      } else {
        <button class="small" on.click={withdraw()}>"Withdraw"</button>
      }
    }
  </section>
}
