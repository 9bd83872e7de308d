// An increase at a glance, with a row for each customer and a square for each product.
import fields
import icons { Icon }
import extra/data_table { column }
import ../rules/catalog { CustomerId }
import ../rules/money { Percent }
import ../rules/preview { Line }
import ../rules/reach { Cell, Outcome, Reach }
import ./words { date, dollars, percent }

// A table reads every field of its rows, so these have only the position of their squares.
data Row { id: CustomerId, customer: Text, average: Percent, at: Int }

pub Row is fields.Fields

// A browser takes seconds over a row of thousands of squares, so only those near the visible ones
// are drawn. That moves on by a stride at a time, and is enough for a screen 5,000 pixels wide.
const square_pitch = 39  // A square and its gap, in pixels, as in reach_map.css.
const stride = 50

pub view ReachMap(customers: List<Reach>, on.explain: Line) {
  var strides_passed = 0
  live rows = List.filled_by(customers.size, at => Row {
    id: customers[at].id,
    customer: copy customers[at].customer,
    average: customers[at].average,
    at,
  })

  live columns = [
    column("customer", "Customer"),
    column("average", "Rise"),
    column("products", "Products", has_data: false),
  ]
  live table = data_table.table(@rows, row => "{Int(row.id)}", @columns, default_sort: "average")

  <ul class="legend">
    for outcome in Outcome.all if customers.any(row => row.cells.any(it => it.outcome == outcome)) {
      <li>
        <span class="square" data-kind={outcome}><Sign outcome={outcome}/></span>{outcome.label}
      </li>
    }
    <li><span class="square thin"></span>"Thin margin"</li>
  </ul>
  <data_table.Table
    table={@table}
    label="Reach"
    class="pin-first map"
    cards={false}
    empty="There are no customers yet."
    on.scroll={
      @strides_passed = event.left.abs().to_int_clamped(0, 1 << 40) / (stride * square_pitch)
    }
  >
    view header(index, heading) {
      if heading.has_data {
        <data_table.Header table={@table} index={index} column={heading}/>
      } else {
        <th scope="col">
          <div class="strip names">
            for it in customers.first()?.cells else [] key it.line.product_id {
              <span>{it.line.product}</span>
            }
          </div>
        </th>
      }
    }
    view cell(row, field) {
      match field {
        "customer" => "{row.customer}"
        "average" => "{percent(row.average)}"
        else => <Strip
          cells={customers.get(row.at)?.cells else []}
          strides_passed={@strides_passed}
          on.explain={on.explain(value)}
        />
      }
    }
  </data_table.Table>
  <data_table.Footer table={@table}/>
}

view Strip(cells: List<Cell>, strides_passed: Int, on.explain: Line) {
  from = ((strides_passed - 1) * stride).clamp(0, cells.size)
  to = min((strides_passed + 4) * stride, cells.size)

  <div class="strip" style.padding-inline-start="{from * square_pitch}px">
    for it in cells[from..to] key it.line.product_id {
      <Square cell={it} on.click={on.explain(it.line)}/>
    }
  </div>
}

// There are too many squares to tab through. The keyboard reaches the same prices in the lists.
view Square(cell: Cell, ...button) {
  line = cell.line
  product = words.with_minimum(line.product, line.quantity)
  price = if line.rises() {
    "{dollars(line.before)} to {dollars(line.after)}"
  } else {
    "stays at {dollars(line.after)}"
  }

  change = if line.is_warning { "{price}, thin from {date(line.day)}" } else { price }

  <button
    class="plain square"
    class.thin={line.is_thin}
    tabindex="-1"
    data-kind={cell.outcome}
    data-tip="{product}: {change}"
    aria-label="{line.customer}, {product}: {change}"
    ...
  >
    <Sign outcome={cell.outcome}/>
  </button>
}

view Sign(outcome: Outcome) {
  match outcome {
    :raised | :partly => "↑"
    :promise => <Icon name={icons.lock}/>
    :net => <Icon name={icons.dollar_sign}/>
    :unchanged => "="
  }
}
