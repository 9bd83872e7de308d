// Reads a book from a backup file or from the browser's storage.
import json
import ./book { Book }

// A book's fields all have defaults, so without this wrapper any JSON would read as an empty book.
data Saved { pricebook: Book }
Saved is json.Json { is_saved = true }

pub fn to_text(book: Book) -> Text { json.encode(Saved { pricebook: book }) }

// Returns none unless the text is a book that keeps all the rules.
pub fn from_text(text: Str) -> Book? {
  book = (try json.try_decode<Saved>(text)).pricebook
  ids = book.groups.map(one => Int(one.id))
    + book.customers.map(one => Int(one.id))
    + book.products.map(one => Int(one.id))
  has_sound_ids = Set.of(ids).size == ids.size and ids.all(id => id < book.next_id)
  has_distinct_views = Set.of(book.views.map(one => copy one.name)).size == book.views.size
  has_known_groups =
    book.customers.filter_map(one => one.group).all(id => book.group(id) is not none)
  if has_sound_ids and has_distinct_views and has_known_groups { book } else { none }
}
