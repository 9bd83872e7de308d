// The screen with every product's list price and cost.
import fields
import extra/data_table { DataTable, Query, column }
import ../rules/agreement { Goods }
import ../rules/catalog { Product, ProductId }
import ../rules/days { Day }
import ../rules/money { Percent, Price, Rate }
import ../store
import ../store/calendar
import ../store/rename_log { following_pick }
import ./category_editor { CategoryEditor }
import ./layout { Layout }
import ./parts { Margin }
import ./product_editor { ProductEditor }
import ./words { date, dollars }

data Row {
  id: ProductId,
  name: Text,
  category: Text,
  next: Text,
  list: Price,
  cost: Price,
  margin: Percent?,
  is_thin: Bool,
}

pub Row is fields.Fields

fn row_for(product: Product, day: Day, floor: Rate) -> Row {
  (list, cost) = (product.list.on(day), product.cost.on(day))
  next = product.list.next_change(day)
    .map(later => "{dollars(product.list.on(later))} from {date(later)}")
  Row {
    id: product.id,
    name: product.name,
    category: product.category,
    next: next else "",
    list,
    cost,
    margin: money.margin(list, cost),
    is_thin: money.is_thin(list, cost, floor),
  }
}

fn with_categories(query: Query, categories: [Goods]) -> Query {
  var now = query
  for name in query.filter_values("category") { now = now.with_filter("category", name, false) }
  for goods in categories {
    if goods is :category(name) { now = now.with_filter("category", name, true) }
  }

  now.with_page(query.page)
}

view PriceList() at "/products" in Layout {
  var is_adding = false
  var is_renaming = false
  var edited: ProductId? = none
  var asked = Query {}

  // Otherwise a filter on a category that's then renamed would match nothing.
  live categories = following_pick()
  live query = with_categories(@asked, @categories.goods)
  live rows =
    store.book.products.map(product => row_for(product, calendar.day, store.book.margin_floor))
  live product: Product? = store.book.products.first_where(one => @edited == one.id)
  live columns = [
    column("name", "Product"),
    column("category", "Category", filter: true),
    column("next", "Next list price", sortable: false, hidden: @rows.all(row => row.next == "")),
    column("list", "List price"),
    column("cost", "Cost"),
    column("margin", "Margin"),
  ]
  live table =
    data_table.table(@rows, row => "{Int(row.id)}", @columns, @query, on.query: ask(value))

  fn ask(next: Query) {
    @asked = next
    @categories.set(next.filter_values("category").map(name => Goods.category(name)))
  }

  <title>"Price list · Pricebook"</title>
  <div class="screen">
    <header class="heading">
      <hgroup>
        <h1>"Price list"</h1>
        <p>"Discounts come off these prices, and an order with no agreement pays them in full."</p>
      </hgroup>
      <button disabled={store.book.categories().is_empty()} on.click={@is_renaming = true}>
        "Rename a category"
      </button>
      <button class="primary" on.click={@is_adding = true}>"New product"</button>
    </header>
    <DataTable table={@table} label="Products" empty="There are no products yet.">
      view cell(row, field) {
        match field {
          "name" => <button class="plain row-link" on.click={@edited = row.id}>{row.name}</button>
          "list" => <strong>{dollars(row.list)}</strong>
          "cost" => "{dollars(row.cost)}"
          "margin" => <Margin margin={row.margin} is_thin={row.is_thin}/>
          else => "{@table.cell_text(row, field)}"
        }
      }
    </DataTable>
  </div>
  if @is_adding or @product is not none {
    <ProductEditor
      key={@edited}
      product={@product}
      on.close={(@is_adding, @edited) = (false, none)}
    />
  }
  if @is_renaming { <CategoryEditor on.close={@is_renaming = false}/> }
}
