// Fields that pick customers or products by typing.
import text_search
import widgets/combobox { Combobox }
import ../rules/agreement { Buyers, Goods }
import ../rules/book { Book }
import ./words { by_name }

pub data Choice<T> { value: T, label: Text, hint: Text = "" }

pub fn buyer_choices(book: Book) -> List<Choice<Buyers>> {
  groups = book.groups.map(one => Choice {
    value: Buyers.group(one.id),
    label: copy one.name,
    hint: "Group",
  })

  customers =
    book.customers.map(one => Choice { value: Buyers.customer(one.id), label: copy one.name })
  [Choice { value: Buyers.everyone, label: "Everyone" }]
    + groups
    + by_name(customers, one => one.label)
}

pub fn goods_choices(book: Book) -> List<Choice<Goods>> {
  categories = book.categories()
    .map(name => Choice { value: Goods.category(copy name), label: copy name, hint: "Category" })
  products = book.products.map(one => Choice { value: Goods.product(one.id), label: copy one.name })
  [Choice { value: Goods.everything, label: "All products" }]
    + categories
    + by_name(products, one => one.label)
}

const max_offered = 100

// What a picker offers for the text that's typed in it.
pub fn matching<T: Copy + Owned>(choices: [Choice<T>], typed: Str) -> List<Choice<T>> {
  var found = choices.filter(choice => text_search.contains(choice.label, typed))
  found.truncate(max_offered)
  found
}

// Typing clears `chosen`, so the field never shows one name while it holds another.
pub view Picker<T: Copy + Equal + Owned>(
  label: Str,
  placeholder: Str,
  choices: List<Choice<T>>,
  edit chosen: T?,
) {
  var typed = ""
  live picked: Choice<T>? = choices.first_where(choice => @chosen == choice.value)
  live offered = matching(choices, @typed)

  <label>
    {label}
    <Combobox
      aria-label={label}
      placeholder={placeholder}
      text={@picked?.label else @typed}
      options={@offered}
      mode={:auto_highlight}
      on.input={(@typed, @chosen) = (value, none)}
      on.pick={(@typed, @chosen) = ("", value.value)}
    >
      view row(choice) {
        {choice.label} <small class="muted end">{choice.hint}</small>
      }
    </Combobox>
  </label>
}
