// The screen that lists every agreement.
import fields
import extra/data_table { DataTable, column }
import ../rules/agreement { Agreement, AgreementId, Kind }
import ../rules/book { Book }
import ../rules/days { Day }
import ../rules/idle
import ../store
import ../store/calendar
import ./agreement_editor
import ./layout { Layout }
import ./parts { KindMark }
import ./words

data Row {
  id: AgreementId,
  name: Text,
  kind: Kind,
  rank: Int,
  buyers: Text,
  goods: Text,
  terms: Text,
  period: Text,
  status: Text,
  is_idle: Bool,
}

pub Row is fields.Fields

fn row_for(book: Book, id: AgreementId, one: Agreement, day: Day) -> Row {
  (status, is_idle) = match idle.reason(book, id, day) {
    some(:ended) => ("Ended", false)
    some(_) => ("Never applies", true)
    none => (if one.period.first > day { "Upcoming" } else { "In force" }, false)
  }

  Row {
    id,
    name: one.name,
    kind: one.kind,
    rank: one.rank(),
    buyers: words.buyers_name(book, one.buyers),
    goods: words.goods_name(book, one.goods),
    terms: words.terms(one),
    period: words.period(one.period),
    status,
    is_idle,
  }
}

view AgreementList() at "/agreements" in Layout {
  live rows = store.book.agreements.by_id
    .map((id, one) => row_for(store.book, id, one, calendar.day))
    .sorted_by(row => -row.rank)
  live kinds = Kind.all.map(kind => data_table.FilterOption { value: kind.name, label: kind.label })
  live columns = [
    column("name", "Agreement"),
    column("kind", "Kind", options: @kinds, hidden: true),
    column("buyers", "For", filter: true),
    column("goods", "On"),
    column("terms", "Terms", sortable: false, cell_class: "wrap"),
    column("status", "Status", filter: true),
  ]
  live table = data_table.table(@rows, row => "{Int(row.id)}", @columns)

  <title>"Agreements · Pricebook"</title>
  <div class="screen">
    <header class="heading">
      <hgroup>
        <h1>"Agreements"</h1>
        <p>
          "One agreement sets each price, and they never stack. Three questions decide which ranks highest."
        </p>
      </hgroup>
      <button class="primary" on.click={agreement_editor.start(none)}>"New agreement"</button>
    </header>
    <ol class="ranking">
      <li>
        <strong>"Is it a promise?"</strong> "A promised price beats any discount or net price."
      </li>
      <li><strong>"Who is it for?"</strong> "One customer beats a group, which beats everyone."</li>
      <li>
        <strong>"What is it on?"</strong> "One product beats a category, which beats all products."
      </li>
    </ol>
    <DataTable
      table={@table}
      label="Agreements"
      empty="There are no agreements, so everyone pays the list price."
    >
      view cell(row, field) {
        match field {
          "name" => <span class="source">
            <KindMark kind={row.kind}/>
            <button class="plain row-link" on.click={agreement_editor.open(row.id)}>
              {row.name}
            </button>
          </span>
          "status" => <span class="two-lines">
            <span class.danger={row.is_idle}>{row.status}</span>
            <small>{row.period}</small>
          </span>
          else => "{@table.cell_text(row, field)}"
        }
      }
    </DataTable>
  </div>
}
