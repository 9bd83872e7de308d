// An increase at a glance, with a row for each customer and a square for each product.
import icons { Icon }
import extra/data_table { column }
import ../rules/preview { Line }
import ../rules/reach { Cell, Outcome, Reach }
import ./words { date, dollars, percent }

pub view ReachMap(customers: List<Reach>, on.explain: Line) {
  live columns = [
    column("customer", "Customer"),
    column("average", "Rise"),
    column("products", "Products", has_data: false),
  ]
  live table =
    data_table.table(customers, row => "{Int(row.id)}", @columns, default_sort: "average")

  <ul class="legend">
    for outcome in Outcome.all if customers.any(row => row.cells.any(it => it.outcome == outcome)) {
      <li>
        <span class="square" data-kind={outcome}><Sign outcome={outcome}/></span>{outcome.label}
      </li>
    }
    <li><span class="square thin"></span>"Thin margin"</li>
  </ul>
  <data_table.Table
    table={@table}
    label="Reach"
    class="pin-first map"
    cards={false}
    empty="There are no customers yet."
  >
    view header(index, heading) {
      if heading.has_data {
        <data_table.Header table={@table} index={index} column={heading}/>
      } else {
        <th scope="col">
          <div class="strip names">
            for it in customers.first()?.cells else [] key it.line.product_id {
              <span>{it.line.product}</span>
            }
          </div>
        </th>
      }
    }
    view cell(row, field) {
      match field {
        "customer" => "{row.customer}"
        "average" => "{percent(row.average)}"
        else => <div class="strip">
          for it in row.cells key it.line.product_id {
            <Square cell={it} on.click={on.explain(it.line)}/>
          }
        </div>
      }
    }
  </data_table.Table>
  <data_table.Footer table={@table}/>
}

// There are too many squares to tab through. The keyboard reaches the same prices in the lists.
view Square(cell: Cell, ...button) {
  line = cell.line
  product = words.with_minimum(line.product, line.quantity)
  price = if line.rises() {
    "{dollars(line.before)} to {dollars(line.after)}"
  } else {
    "stays at {dollars(line.after)}"
  }

  change = if line.is_warning { "{price}, thin from {date(line.day)}" } else { price }

  <button
    class="plain square"
    class.thin={line.is_thin}
    tabindex="-1"
    data-kind={cell.outcome}
    data-tip="{product}: {change}"
    aria-label="{line.customer}, {product}: {change}"
    ...
  >
    <Sign outcome={cell.outcome}/>
  </button>
}

view Sign(outcome: Outcome) {
  match outcome {
    :raised | :partly => "↑"
    :promise => <Icon name={icons.lock}/>
    :net => <Icon name={icons.dollar_sign}/>
    :unchanged => "="
  }
}
