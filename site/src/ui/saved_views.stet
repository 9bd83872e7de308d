// The screen that shows what's wrong in the book, one check at a time.
import extra/data_table { Column, DataTable, Query, column }
import ../rules/saved_view { Check, SavedView }
import ../store
import ../store/calendar
import ./agreement_editor
import ./explanation { Explanation, Question }
import ./findings { Row, amount_label }
import ./layout { Layout }
import ./margin_floor { MarginFloor }
import ./own_views { OwnViews, SaveButton }
import ./parts { Source }
import ./words { dollars }

view SavedViews(
  show: Check = :idle,
  edit search: Text = "",
  edit filter: Text = "",
  edit sort: Text = "",
  edit page: Int = 1,
  edit page_size: Int = 25,
) at "/views" in Layout {
  live rows = findings.rows(store.book, calendar.day)
  live current = SavedView { name: "", show, search: @search, filter: @filter, sort: @sort }
  live query = Query {
    search: @search,
    filter: @filter,
    sort: @sort,
    page: @page,
    page_size: @page_size,
  }

  <title>"{show.label} · Pricebook"</title>
  <div class="with-sidebar shows-both">
    <aside aria-label="Saved views">
      <section>
        <h2>"Saved views"</h2>
        for one in Check.all {
          count = @rows.count(row => row.check == one)
          <a href="/views?show={one.name}" aria-current={if one == show { "page" }}>
            {one.label} <span class="badge" class.warning={count > 0}>{count}</span>
          </a>
        }
      </section>
      <OwnViews current={@current}/>
      <MarginFloor/>
    </aside>
    <article>
      <header class="heading">
        <hgroup><h1>{show.label}</h1><p>{show.summary}</p></hgroup>
        <SaveButton current={@current}/>
      </header>
      <Results
        key={show}
        shown={show}
        rows={@rows.filter(row => row.check == show)}
        query={@query}
        on.query={(@search, @filter, @sort, @page, @page_size) = value.parts()}
      />
    </article>
  </div>
}

fn columns_for(shown: Check) -> List<Column> {
  var columns: List<Column> = [
    column("buyers", "For", filter: true, also_shows: ["goods"]),
    column("agreement", "Agreement", filter: true),
    column("detail", "What's wrong", sortable: false, cell_class: "wrap"),
  ]
  if amount_label(shown) is some(label) { columns.push(column("amount", label)) }
  columns
}

view Results(shown: Check, rows: List<Row>, query: Query, on.query: Query) {
  var question: Question? = none
  live columns = columns_for(shown)
  live table =
    data_table.table(rows, row => copy row.id, @columns, query, on.query: on.query(value))

  fn open(row: Row) {
    @question = row.question
    if row.question is none and row.source is some(id) { agreement_editor.open(id) }
  }

  <DataTable
    table={@table}
    class="in-pane"
    label={shown.label}
    empty="There's nothing like that in the book."
  >
    view cell(row, field) {
      match field {
        "buyers" => <span class="two-lines">
          <button class="plain row-link" on.click={open(row)}>{row.buyers}</button>
          <small>{row.goods}</small>
        </span>
        "agreement" => <Source kind={row.kind} name={row.agreement}/>
        "detail" => "{row.detail}"
        else => <strong>{dollars(row.amount)}</strong>
      }
    }
  </DataTable>
  if @question is some(question) {
    <Explanation book={store.book} question={question} on.close={@question = none}/>
  }
}
