// One customer's price for each product, and the agreement behind it.
import browser
import icons { Icon }
import time { Date }
import extra/data_table { column }
import ../rules/catalog { Customer, ProductId }
import ../rules/price_sheet { Line }
import ../rules/promises
import ../store
import ../store/calendar
import ./explanation { Explanation, Question }
import ./parts { Margin, Source, Stat }
import ./quantity_field { QuantityEntry, QuantityField }
import ./words { date, dollars, percent }

// This stays as it is from one customer to the next, so that they can be compared.
var quantity = QuantityEntry(1)

pub view PriceTable(customer: Customer) {
  var explained: ProductId? = none
  live lines = price_sheet.lines(store.book, customer, @quantity.value(), calendar.day)
  live columns = [
    column("product", "Product"),
    column("category", "Category", filter: true, hidden: true),
    column("agreement", "Set by"),
    column("list", "List"),
    column("price", "Their price"),
    column("total", "Order total", hidden: @quantity.value() == 1),
    column("margin", "Margin"),
  ]
  live table = data_table.table(@lines, line => "{Int(line.id)}", @columns)

  fn download() {
    text = price_sheet.to_csv(@table.matching_rows(), @quantity.value())
    Files.download(File([text], "{customer.name} {Date.from_day_number(calendar.day)}.csv"))
  }

  <Summary customer={customer} lines={@lines}/>
  <div class="row">
    <data_table.Search table={@table} label="Find a product"/>
    <data_table.Filter table={@table} field="category"/>
    <QuantityField name="Quantity" entry={edit @quantity}/>
    <button
      class="ghost icon"
      aria-label="Download as CSV"
      data-tip="Download as CSV"
      on.click={download()}
    >
      <Icon name={icons.download}/>
    </button>
  </div>
  <data_table.Table
    table={@table}
    label="Prices"
    class="in-pane"
    empty="The price list has no products yet."
  >
    view cell(line, field) {
      <Cell line={line} field={field} on.explain={@explained = line.id}/>
    }
  </data_table.Table>
  <data_table.Footer table={@table}/>
  if @explained is some(product) {
    question = Question {
      customer: customer.id,
      product,
      quantity: @quantity.value(),
      day: calendar.day,
    }
    <Explanation book={store.book} question={question} on.close={@explained = none}/>
  }
}

view Cell(line: Line, field: Str, on.explain) {
  match field {
    "product" => <span class="two-lines">
      <button class="plain row-link" on.click={on.explain()}>{line.product}</button> <small>
        {line.category}
      </small>
    </span>
    "agreement" => <Source kind={line.kind} name={line.agreement}>
      if line.last_day is some(last) { <small>"through {date(last)}"</small> }
    </Source>
    "list" => <span class="muted">{dollars(line.list)}</span>
    "price" => <span class="two-lines">
      <strong>{dollars(line.price)}</strong>
      if line.next_step is some(step) {
        <small>"{dollars(step.quote.price)} from {step.quantity}"</small>
      }
    </span>
    "total" => "{dollars(line.total)}"
    else => <Margin margin={line.margin} is_thin={line.is_thin}/>
  }
}

fn promises_note(customer: Customer) -> Text {
  match promises.assurance(store.book, customer, @quantity.value(), calendar.day) {
    :safe_through(last) => "safe through {date(last)}"
    :starts_at(least) => "a promise starts at {least} units"
    :nothing => "no promises"
  }
}

view Summary(customer: Customer, lines: List<Line>) {
  live thin = lines.count(line => line.is_thin)

  <dl class="stats">
    <Stat
      label="Agreed prices"
      figure="{lines.count(line => line.kind is not none)}"
      note="of {lines.size.with_noun("price", "prices")}"
    />
    <Stat
      label="Promised"
      figure="{lines.count(line => line.kind == :promise)}"
      note={promises_note(customer)}
    />
    <Stat
      label="Thin margins"
      figure="{@thin}"
      note="under the {percent(store.book.margin_floor)} floor"
      is_alarming={@thin > 0}
    />
  </dl>
}
