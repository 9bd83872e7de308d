// The dialog that adds, reprices and deletes a product.
import text_search
import time { Date }
import widgets/combobox { Combobox }
import ../rules/catalog { Product }
import ../rules/edits { ProductEntry }
import ../rules/money { Price }
import ../rules/schedule { Schedule }
import ../store
import ../store/calendar
import ./deletion { delete_subject }
import ./editor { Editor, Subject }
import ./words { date, dollars }

pub view ProductEditor(product: Product?, on.close) {
  var name = product?.name else ""
  var category = product?.category else ""
  var from = Date.from_day_number(calendar.day)
  var list: Price? = none
  var cost: Price? = none
  var problem: Text? = none

  // An amount that's left blank stays as it is on the chosen day.
  live old_list = product?.list.on(@from.day_number())
  live old_cost = product?.cost.on(@from.day_number())

  fn save() {
    (some(new_list), some(new_cost)) = (@list else @old_list, @cost else @old_cost) else {
      @problem = "Give it a list price and a cost."
      return
    }

    entry = ProductEntry {
      name: @name,
      category: @category,
      list: new_list,
      cost: new_cost,
      from: @from.day_number(),
    }

    store.change(book => edits.save_product(edit book, product?.id, entry)) catch refusal {
      @problem = refusal.message
      return
    }

    on.close()
  }

  action delete(known: Product) {
    skip if running

    if await delete_subject(:product(known.id), known.name) { await on.close() }
  }

  <Editor
    title={if product is none { "New product" } else { "Edit product" }}
    problem={@problem}
    subject={product.map(known => Subject.product(known.id))}
    on.save={save()}
    on.delete={delete(product else return)}
    on.close={on.close()}
  >
    <div class="pair">
      <label>"Name" <input autofocus value={edit @name}/></label>
      <label>
        "Category"
        <Combobox
          aria-label="Product category"
          text={@category}
          options={store.book.categories().filter(known => text_search.contains(known, @category))}
          no_options=""
          on.input={@category = value}
          on.pick={@category = value}
        >
          view row(known) { {known} }
        </Combobox>
      </label>
      <Amount
        label="New list price"
        current={@old_list}
        schedule={copy product?.list}
        amount={edit @list}
      />
      <Amount
        label="New cost"
        current={@old_cost}
        schedule={copy product?.cost}
        amount={edit @cost}
      />
    </div>
    if product is some(known) {
      <label>
        "Starting"
        <input type="date" required aria-label="Starting" value={edit @from}/>
        <small>
          "A new amount holds from this day until its next change. A blank one stays as it is."
        </small>
      </label>
      <FallWarning name="list price" schedule={known.list} from={@from} typed={@list}/>
      <FallWarning name="cost" schedule={known.cost} from={@from} typed={@cost}/>
    }
  </Editor>
}

view FallWarning(name: Str, schedule: Schedule, from: Date, typed: Price?) {
  if typed is some(amount) and schedule.fall_from(from.day_number(), amount) is some(day) {
    <p class="alert warning" role="status">{words.fall_warning(name, schedule.on(day), day)}</p>
  }
}

view Amount(label: Str, current: Price?, schedule: Schedule?, edit amount: Price?) {
  <div class="stack tight">
    <label>
      {label} <input inputmode="decimal" placeholder={current?.text()} value={edit @amount}/>
    </label>
    if schedule is some(history) and not history.changes.is_empty() {
      <small class="history muted">"At first {dollars(history.opening)}"</small>
      for day in history.changes.keys().sorted() {
        <small class="history muted">"{dollars(history.on(day))} from {date(day)}"</small>
      }
    }
  </div>
}
