// The "On" field of an increase, which picks the products to raise.
import widgets/combobox { MultiSelect, Option }
import ../rules/agreement { Goods }
import ../store
import ../store/rename_log { following_pick }
import ./pickers { goods_choices, matching }
import ./words

// It's kept while someone looks at other screens.
live picked = following_pick()

pub live products = store.book.products.filter(
  product => @picked.goods.is_empty() or @picked.goods.any(goods => goods.has(product))
)

fn option_for(goods: Goods) -> Option {
  value = match goods {
    :everything => "everything"
    :category(name) => "category {name}"
    :product(id) => "product {Int(id)}"
  }

  Option { value, label: words.goods_name(store.book, goods) }
}

fn set_picked(options: [Option]) {
  known = @picked.goods + goods_choices(store.book).map(choice => copy choice.value)
  chosen = options.filter_map(
    option => copy known.first_where(goods => option_for(goods).value == option.value)
  )

  @picked.set(chosen)
}

pub view RaisedGoods(edit search: Text) {
  live offered = matching(goods_choices(store.book), @search)

  <div class="stack tight">
    <label for="raised-goods">"On"</label>
    <MultiSelect
      id="raised-goods"
      placeholder={if @picked.goods.is_empty() { "All products" } else { "" }}
      chosen={@picked.goods.map(goods => option_for(goods))}
      options={@offered.map(choice => option_for(choice.value))}
      on.search={@search = value}
      on.change={set_picked(value)}
    />
  </div>
}
