// The drawer that explains one price.
import icons { Icon }
import widgets/dialog
import ../rules/book { Book }
import ../rules/catalog { CustomerId, Order, ProductId }
import ../rules/days { Day }
import ../rules/explain { Story, Verdict }
import ../rules/money { Quantity }
import ./agreement_editor
import ./parts { Margin, Source }
import ./quantity_field { QuantityEntry, QuantityField }
import ./total_chart { TotalChart }
import ./words { date, dollars }

// An order, by its ids, so that the drawer follows changes to the book.
pub data Question { customer: CustomerId, product: ProductId, quantity: Quantity, day: Day }

// With `is_preview`, the book is one that hasn't been saved, so nothing in it can be edited.
pub view Explanation(book: Book, question: Question, is_preview: Bool = false, on.close) {
  var quantity = QuantityEntry(question.quantity)

  customer = book.customer(question.customer) else return
  product = book.product(question.product) else return
  story = explain.story(book.agreements, Order {
    customer,
    product,
    quantity: @quantity.value(),
    day: question.day,
  })

  <dialog.Sheet side={:right} class="explanation" aria-label="Why this price" on.close={on.close()}>
    <header class="heading">
      <hgroup><h2>{product.name}</h2><p>"For {customer.name}, on {date(question.day)}"</p></hgroup>
      <button class="ghost icon" aria-label="Close" on.click={on.close()}>
        <Icon name={icons.x}/>
      </button>
    </header>
    if is_preview {
      <p class="alert">"This is how it would be after the increase."</p>
    }
    <Answer book={book} story={story}>
      <QuantityField name="Quantity to explain" entry={edit @quantity}/>
    </Answer>
    <Ladder book={book} story={story} can_edit={not is_preview}/>
    if story.steps.size > 1 {
      <Breaks story={story} on.pick={@quantity = QuantityEntry(value)}/>
    }
    <Outlook book={book} story={story}/>
  </dialog.Sheet>
}

view Answer(book: Book, story: Story, children: view()) {
  is_thin = money.is_thin(story.price, story.cost, book.margin_floor)

  <section class="answer" data-kind={story.winner?.kind}>
    <div class="row"><strong>{dollars(story.price)}</strong> "each" children()</div>
    <p>{reason(story)}</p>
    <dl>
      <div><dt>"Order total"</dt><dd>{dollars(story.price * story.quantity)}</dd></div>
      <div><dt>"Cost each"</dt><dd>{dollars(story.cost)}</dd></div>
      <div>
        <dt>"Margin"</dt>
        <dd><Margin margin={money.margin(story.price, story.cost)} is_thin={is_thin}/></dd>
      </div>
    </dl>
  </section>
}

fn reason(story: Story) -> Text {
  list = "the list price of {dollars(story.list)}"
  winner = story.winner else return "No agreement covers this order, so it gets the list price."

  match winner.kind {
    :discount =>
      "That's {words.amount(:discount, winner.tier_for(story.quantity) else never)} {list}."
    :net if winner.agreed_last_day() is some(last) =>
      "That's a net price through {date(last)}, in place of {list}. No increase can raise it."
    :net =>
      "That's a net price, in place of {list}. It isn't promised, so an increase may raise it."
    :promise =>
      "That's promised through {date(winner.period.last else never)}, whatever happens to {list}."
  }
}

view Ladder(book: Book, story: Story, can_edit: Bool) {
  is_list_price = story.candidates.all(it => it.verdict != :applies)

  <section>
    <h3>"The highest rank that covers the order wins"</h3>
    <ol class="ladder">
      for candidate in story.candidates {
        one = candidate.agreement
        <li class.applies={candidate.verdict == :applies}>
          <Source kind={one.kind} name={one.name}>
            <small>
              "{words.buyers_name(book, one.buyers)} · {words.goods_name(book, one.goods)}"
            </small>
            <small>{words.terms(one)}</small>
          </Source>
          <span class="verdict">{verdict_text(candidate.verdict)}</span>
          if can_edit {
            <button
              class="ghost icon small"
              aria-label="Edit {one.name}"
              on.click={agreement_editor.open(candidate.id)}
            >
              <Icon name={icons.pencil}/>
            </button>
          }
        </li>
      }
      <li class.applies={is_list_price}>
        <Source kind={none} name="List price"><small>{dollars(story.list)}</small></Source>
        <span class="verdict">
          if is_list_price { "Applies" } else { "Outranked" }
        </span>
      </li>
    </ol>
  </section>
}

fn verdict_text(verdict: Verdict) -> Text {
  match verdict {
    :applies => "Applies"
    :outranked(price) => "Outranked, would be {dollars(price)}"
    :needs(quantity) => "Needs {quantity} or more"
    :starts(day) => "Starts {date(day)}"
    :ended(day) => "Ended {date(day)}"
  }
}

view Breaks(story: Story, on.pick: Quantity) {
  reached = story.steps.last_where(step => step.quantity <= story.quantity)?.quantity

  <section>
    <h3>"What the whole order costs, as it grows"</h3>
    <div class="row steps">
      for step in story.steps key step.quantity {
        <button
          class="small"
          aria-pressed={reached == step.quantity}
          on.click={on.pick(step.quantity)}
        >
          "{step.quantity}+ at {dollars(step.quote.price)}"
        </button>
      }
    </div>
    <TotalChart story={story}/>
    for cliff in story.cliffs {
      <p class="alert warning">
        "An order of {cliff.quantity} costs {dollars(cliff.total())}, "
        "which is {dollars(cliff.drop())} less than one of {cliff.quantity - 1}."
      </p>
    }
  </section>
}

view Outlook(book: Book, story: Story) {
  <section>
    <h3>"What's ahead"</h3>
    if story.changes.is_empty() {
      <p class="muted">"Nothing in the book will change this price."</p>
    }
    <ol class="outlook">
      for change in story.changes {
        <li>
          <span>"From {date(change.day)}"</span>
          <span class="muted">{book.agreement(change.quote.source)?.name else "List price"}</span>
          <strong>{dollars(change.quote.price)}</strong>
        </li>
      }
    </ol>
  </section>
}
