// Reads a book from a backup file or from the browser's storage.
import json
import ./agreement { Agreement }
import ./book { Book }
import ./receipt { Receipt }

// A book's fields all have defaults, so without this wrapper any JSON would read as an empty book.
data Saved { pricebook: Book }
Saved is json.Json { is_saved = true }

pub fn to_text(book: Book) -> Text { json.encode(Saved { pricebook: book }) }

// Returns none unless the text is a book that keeps all the rules.
pub fn from_text(text: Str) -> Book? {
  // No group, customer or product that's added later gets an agreement that was made for another.
  claim if result is some(book) {
    every _, one in book.agreements.by_id {
      every id: Int { id < book.next_id or not names(one, id) }
    }
  }

  book = (try json.try_decode<Saved>(text)).pricebook
  ids = book.groups.map(one => Int(one.id))
    + book.customers.map(one => Int(one.id))
    + book.products.map(one => Int(one.id))
  has_sound_ids = Set.of(ids).size == ids.size and ids.all(id => id < book.next_id)
  has_distinct_views = Set.of(book.views.map(one => copy one.name)).size == book.views.size
  has_known_groups =
    book.customers.filter_map(one => one.group).all(id => book.group(id) is not none)
  has_no_strays = book.agreements.by_id.all((_, one) => names_only_ids_below(one, book.next_id))
    and book.receipts.all((_, it) => restores_only_ids_below(it, book.next_id))
  if has_sound_ids and has_distinct_views and has_known_groups and has_no_strays {
    book
  } else {
    none
  }
}

// An id that's been deleted does no harm, since it's never used again.
fn names_only_ids_below(one: Agreement, limit: Int) -> Bool {
  if one.goods is :product(id) and Int(id) >= limit { return false }
  match one.buyers {
    :everyone => true
    :group(id) => Int(id) < limit
    :customer(id) => Int(id) < limit
  }
}

fn restores_only_ids_below(kept: Receipt, limit: Int) -> Bool {
  kept.by_product.all(
    (_, it) => it.before.net_prices.all((_, one) => names_only_ids_below(one, limit))
  )
}

spec fn names(one: Agreement, id: Int) -> Bool {
  (one.buyers is :group(group) and Int(group) == id)
    or (one.buyers is :customer(customer) and Int(customer) == id)
    or (one.goods is :product(product) and Int(product) == id)
}
