// What an increase would do: its totals, and the prices behind each of them.
import extra/data_table { DataTable, column }
import widgets/tabs
import ../rules/book { Book }
import ../rules/days { Day }
import ../rules/increase { Increase }
import ../rules/preview { Line }
import ../rules/reach { Reach }
import ./explanation { Explanation, Question }
import ./parts { Margin, Source, Stat }
import ./reach_map { ReachMap }
import ./words { date, dollars, percent }

table Tab   | label: Str     | when_empty: Str {
  map       | "Map"          | ""
  raised    | "Raised"       | "No price would rise."
  shielded  | "Shielded"     | "No fixed deal stands in the way."
  thin      | "Thin margins" | "Every margin would meet the floor."
  unchanged | "No change"    | "Every price would rise, or is shielded."
}

fn Tab.has(self, line: Line) -> Bool {
  match self {
    :map => true
    :raised => line.counts_as_raised()
    :shielded => line.counts_as_shielded()
    :thin => line.is_thin
    :unchanged => not (line.rises() or line.is_shielded() or line.is_warning)
  }
}

// The map's squares take no focus, so the lists are the keyboard's only way to a line.
pub proof fn every_line_is_in_a_list(line: Line) {
  require line.is_thin or not line.is_warning
  claim any tab: Tab { tab != :map and tab.has(line) }
}

// This outlasts the view, which goes whenever a field is half typed.
var chosen_tab = Tab.map

pub view Impact(lines: List<Line>, after: Book, plan: Increase) {
  var question: Question? = none
  live reached = reach.by_customer(lines)

  fn explain(line: Line) {
    @question = Question {
      customer: line.customer_id,
      product: line.product_id,
      quantity: line.quantity,
      day: line.day,
    }
  }

  <Totals lines={lines} customers={@reached} plan={plan} floor={percent(after.margin_floor)}/>
  <tabs.Tabs
    id="impact"
    aria-label="Preview"
    items={Tab.all}
    selected={@chosen_tab}
    on.select={@chosen_tab = value}
  >
    view label(item) { {item.label} }
  </tabs.Tabs>
  <tabs.Panel id="impact">
    if @chosen_tab == :map {
      <ReachMap customers={@reached} on.explain={explain(value)}/>
    } else {
      <Prices
        key={@chosen_tab}
        tab={@chosen_tab}
        lines={lines.filter(line => @chosen_tab.has(line))}
        start={plan.start}
        on.explain={explain(value)}
      />
    }
  </tabs.Panel>
  if @question is some(question) {
    <Explanation book={after} question={question} is_preview={true} on.close={@question = none}/>
  }
}

view Totals(lines: List<Line>, customers: List<Reach>, plan: Increase, floor: Str) {
  live thin = lines.count(line => line.is_thin)
  live newly_thin = lines.count(line => line.is_thin and not line.was_thin)

  <dl class="stats">
    <Stat
      label="Customers reached"
      figure="{customers.count(it => it.raised > 0)} of {customers.size}"
      note="{lines.count(line => line.counts_as_raised()).with_noun("price rises", "prices rise")}"
    />
    <Stat
      label="Average rise"
      figure={percent(reach.average_rise(lines))}
      note="of the {percent(plan.rise.rate)} asked for"
    />
    <Stat
      label="Prices shielded"
      figure="{lines.count(line => line.counts_as_shielded())}"
      note="for {customers.count(it => it.shielded > 0).with_noun("customer", "customers")}"
    />
    <Stat
      label="Margins under {floor}"
      figure="{@thin}"
      note="{@newly_thin} new with this change"
      is_alarming={@thin > 0}
    />
  </dl>
}

view Prices(tab: Tab, lines: List<Line>, start: Day, on.explain: Line) {
  live columns = [
    column("customer", "Customer", filter: true, also_shows: ["product"]),
    column("agreement", "Set by"),
    column("before", "Before"),
    column("after", "After"),
    column("margin_before", "Margin before"),
    column("margin", "Margin after"),
  ]
  live table = data_table.table(
    lines,
    line => "{Int(line.customer_id)} {Int(line.product_id)} {line.quantity} {line.day}",
    @columns,
  )

  <DataTable table={@table} class="in-pane" label={tab.label} empty={tab.when_empty}>
    view cell(line, field) {
      match field {
        "customer" => <span class="two-lines">
          <button class="plain row-link" on.click={on.explain(line)}>{line.customer}</button>
          <small>{words.with_minimum(line.product, line.quantity)}</small>
        </span>
        "agreement" => <Source kind={line.kind} name={line.agreement}>
          if line.day > start { <small>"from {date(line.day)}"</small> }
          if line.last_day is some(last) { <small>"through {date(last)}"</small> }
        </Source>
        "before" => "{dollars(line.before)}"
        "after" => <span class="two-lines">
          <strong>{dollars(line.after)}</strong>
          if tab == :shielded and line.next is some(next) {
            <small>"{dollars(next.price)} from {date(next.day)}"</small>
          }
        </span>
        "margin_before" => <Margin margin={line.margin_before} is_thin={line.was_thin}/>
        else => <Margin margin={line.margin} is_thin={line.is_thin}/>
      }
    }
  </DataTable>
}
