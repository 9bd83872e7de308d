// What an import would do: its counts, bad rows and warnings, and all that's new or changed.
import fields
import extra/data_table { Column, column }
import ../rules/book { Book }
import ../rules/days { Day }
import ../rules/importing/difference { Shift }
import ../rules/importing/falls
import ../rules/importing/plan { Plan }
import ../rules/importing/squeezes { Squeeze }
import ./import_words { ignored_columns, why_bad }
import ./parts { Margin, Stat }
import ./words { date, dollars, group_name }

const first_page_size = data_table.Query {}.page_size

// A row of any of the lists.
data Line { name: Text, what: Text, was: Text = "", now: Text = "", position: Int = 0 }

pub Line is fields.Fields

fn new_lines(plan: Plan) -> List<Line> {
  (shown, book) = (plan.shown, plan.after)
  groups = shown.groups.map(one => Line { name: one.name, what: "Group" })
  categories = shown.categories.map(name => Line { name, what: "Category" })
  customers = shown.customers.map(one => Line {
    name: one.name,
    what: "Customer",
    now: group_name(book, one.group),
  })

  products = shown.products.map(one => {
    (list, cost) = (dollars(one.list.on(plan.start)), dollars(one.cost.on(plan.start)))
    Line {
      name: one.name,
      what: "Product",
      now: "{one.category} · List price {list} · Cost {cost}",
    }
  })

  agreements = shown.agreements.map(one => {
    scope = "{words.buyers_name(book, one.buyers)} · {words.goods_name(book, one.goods)}"
    Line {
      name: one.name,
      what: one.kind.label,
      now: "{scope} · {words.terms(one)} · {words.period(one.period)}",
    }
  })

  groups + categories + customers + products + agreements
}

fn changed_line(book: Book, name: Str, shift: Shift) -> Line {
  match shift {
    :group(was, now) => Line {
      name,
      what: "Group",
      was: group_name(book, was),
      now: group_name(book, now),
    }
    :category(was, now) => Line { name, what: "Category", was, now }
    :list(was, now) => Line { name, what: "List price", was: dollars(was), now: dollars(now) }
    :cost(was, now) => Line { name, what: "Cost", was: dollars(was), now: dollars(now) }
  }
}

fn fall_lines(plan: Plan) -> List<Line> {
  falls.find(plan.before.products, plan.after.products, plan.start).map(it => Line {
    name: it.product,
    what: words.fall_warning(it.column.heading.lower_ascii(), it.to, it.day),
  })
}

// The children go above the lists.
pub view ImportPreview(plan: Plan, today: Day, children: view()) {
  live breach = plan.broken_promises(today).map(found => words.breach_warning(plan.before, found))
  live falling = fall_lines(plan)
  live thin = squeezes.find(plan.before, plan.after.products, plan.start)
  live errors = plan.bad_rows.map(row => Line {
    name: "Row {row.number}",
    what: why_bad(plan.before, row.fault),
  })

  live changes = plan.shown.changes()
    .flat_map(it => it.shifts.map(shift => changed_line(plan.after, it.name, shift)))

  <dl class="stats">
    <Stat label="New" figure="{plan.shown.new_count()}" note="to be added"/>
    <Stat
      label="Changed"
      figure="{plan.shown.changes().size}"
      note={
        if plan.kind == :products { "amounts start {date(plan.start)}" } else { "to be updated" }
      }
    />
    <Stat label="Unchanged" figure="{plan.unchanged}" note="already in the book"/>
    <Stat
      label="Errors"
      figure="{@errors.size}"
      note="to be mended"
      is_alarming={@errors.size > 0}
    />
  </dl>
  if not plan.ignored.is_empty() { <p class="muted">{ignored_columns(plan.ignored)}</p> }
  if @breach is some(text) { <p class="alert warning" role="status">{text}</p> }
  if not @falling.is_empty() {
    <p class="alert warning" role="status">
      "{@falling.size.with_noun("new amount", "new amounts")} would later fall."
    </p>
  }
  if not @thin.is_empty() {
    <p class="alert warning" role="status">
      "{@thin.size.with_noun("price", "prices")} would turn thin on {date(plan.start)}."
    </p>
  }
  children()
  <Listing
    title="Errors"
    lines={@errors}
    columns={[listed("name", "Where"), listed("what", "What's wrong")]}
  />
  <Listing
    title="Amounts that would fall"
    lines={@falling}
    columns={[listed("name", "Product"), listed("what", "Warning")]}
  />
  if not @thin.is_empty() { <ThinPrices prices={@thin}/> }
  <Listing
    title="Changed"
    lines={@changes}
    columns={[
      listed("name", "Name"), listed("what", "What"), listed("was", "Old"), listed("now", "New"),
    ]}
  />
  <Listing
    title="New"
    lines={new_lines(plan)}
    columns={[listed("name", "Name"), listed("what", "What"), listed("now", "Details")]}
  />
}

fn listed(field: Str, label: Str) -> Column {
  column(field, label, sortable: false, cell_class: "wrap")
}

view ThinPrices(prices: List<Squeeze>) {
  live columns = [
    column("customer", "Customer"),
    column("product", "Product"),
    column("price", "Price"),
    column("margin", "Margin"),
  ]
  live table = data_table.table(
    prices,
    it => "{Int(it.customer_id)} {Int(it.product_id)} {it.quantity}",
    @columns,
  )

  <Section title="Prices that turn thin" table={@table}>
    view cell(it, field) {
      match field {
        "customer" => "{it.customer}"
        "product" => "{words.with_minimum(it.product, it.quantity)}"
        "price" => "{dollars(it.price)}"
        else => <Margin margin={it.margin} is_thin={true}/>
      }
    }
  </Section>
}

view Listing(title: Str, lines: List<Line>, columns: List<Column>) {
  live numbered = List.filled_by(lines.size, position => Line { ..lines[position], position })
  live table = data_table.table(@numbered, line => "{line.position}", columns)

  if not lines.is_empty() {
    <Section title={title} table={@table}>
      view cell(line, field) { "{@table.cell_text(line, field)}" }
    </Section>
  }
}

view Section<T: fields.Fields + Owned + Copy>(
  title: Str,
  table: data_table.table<T>,
  cell: view(T, Text),
) {
  <section class="stack tight">
    <h3>{title}</h3>
    <data_table.Table table={table} label={title} cell={cell}/>
    if table.records.size > first_page_size {
      <data_table.Footer table={table} label="Pages of {title}"/>
    }
  </section>
}
