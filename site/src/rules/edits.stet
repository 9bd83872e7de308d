// Changes to the book's groups, customers, products and views. A `save` with no id adds one.
import unicode
import ./book { Book }
import ./catalog { Customer, CustomerId, Group, GroupId, Product, ProductId }
import ./days { Day }
import ./money { Price }
import ./saved_view { SavedView }
import ./schedule { Schedule }

pub table Refusal | message: Str {
  unnamed         | "Give it a name."
  name_taken      | "That name is already in use."
  no_category     | "Give it a category."
  deleted         | "That has been deleted in another tab."
}

pub fn is_same_name(a: Str, b: Str) -> Bool { unicode.name_key(a) == unicode.name_key(b) }

fn checked_name(typed: Str, taken: [Text]) -> Text {
  name = unicode.trim(typed)
  if name.is_empty() { fail Refusal.unnamed }
  if taken.any(other => is_same_name(other, name)) { fail Refusal.name_taken }
  name
}

fn new_id(edit book: Book) -> Int {
  book.next_id += 1
  book.next_id - 1
}

pub fn save_group(edit book: Book, id: GroupId?, typed: Str) {
  name = checked_name(typed, book.groups.filter(one => id != one.id).map(one => copy one.name))
  if id is none {
    return book.groups.push(Group { id: GroupId(new_id(edit book)), name })
  }

  at = book.groups.find_where(one => id == one.id) else fail Refusal.deleted
  book.groups[at].name = name
}

pub fn save_customer(edit book: Book, id: CustomerId?, typed: Str, group: GroupId?) {
  name = checked_name(typed, book.customers.filter(one => id != one.id).map(one => copy one.name))
  if group is some(group_id) and book.group(group_id) is none { fail Refusal.deleted }
  customer = Customer { id: id else CustomerId(new_id(edit book)), name, group }
  if id is none { return book.customers.push(customer) }
  at = book.customers.find_where(one => id == one.id) else fail Refusal.deleted
  book.customers[at] = customer
}

pub data ProductEntry { name: Text, category: Text, list: Price, cost: Price, from: Day }

// A new product has its amounts on every day. An old one keeps those that it had before `from`.
pub fn save_product(edit book: Book, id: ProductId?, entry: ProductEntry) {
  name =
    checked_name(entry.name, book.products.filter(one => id != one.id).map(one => copy one.name))
  category = category_for(book, entry.category)
  if id is none {
    (list, cost) = (Schedule { opening: entry.list }, Schedule { opening: entry.cost })
    return book.products.push(Product {
      id: ProductId(new_id(edit book)),
      name,
      category,
      list,
      cost,
    })
  }

  edit product =
    book.products[book.products.find_where(one => id == one.id) else fail Refusal.deleted]
  (product.name, product.category) = (name, category)
  product.list.set(entry.from, entry.list)
  product.cost.set(entry.from, entry.cost)
}

// A product that's typed as "dairy" has to get the agreements that are on "Dairy".
fn category_for(book: Book, typed: Str) -> Text {
  name = unicode.trim(typed)
  if name.is_empty() { fail Refusal.no_category }
  book.categories().first_where(known => is_same_name(known, name)) else name
}

// Each of these also deletes the agreements that name what's deleted. A group's customers stay.
pub fn delete_group(edit book: Book, id: GroupId) {
  claim book.agreements.lacks_only_those_for(:group(id), old book.agreements)
  claim book.groups == (old book.groups).filter(one => one.id != id)
  claim book.customers.size == old book.customers.size
  claim every at, was in old book.customers {
    book.customers[at] == if was.group == id { Customer { ..was, group: none } } else { was }
  }

  claim identical(book, Book {
    ..old book,
    groups: book.groups,
    customers: book.customers,
    agreements: book.agreements,
  })

  book.groups.retain(one => one.id != id)
  book.agreements.remove_for(:group(id))
  for edit customer in book.customers {
    if customer.group == id { customer.group = none }
  }
}

pub fn delete_customer(edit book: Book, id: CustomerId) {
  claim book.agreements.lacks_only_those_for(:customer(id), old book.agreements)
  claim book.customers == (old book.customers).filter(one => one.id != id)
  claim identical(book, Book { ..old book, customers: book.customers, agreements: book.agreements })

  book.customers.retain(one => one.id != id)
  book.agreements.remove_for(:customer(id))
}

pub fn delete_product(edit book: Book, id: ProductId) {
  claim book.agreements.lacks_only_those_on(:product(id), old book.agreements)
  claim book.products == (old book.products).filter(one => one.id != id)
  claim identical(book, Book { ..old book, products: book.products, agreements: book.agreements })

  book.products.retain(one => one.id != id)
  book.agreements.remove_on(:product(id))
}

pub fn save_view(edit book: Book, new: SavedView) {
  name = checked_name(new.name, book.views.map(one => copy one.name))
  book.views.push(SavedView { ..new, name })
}
