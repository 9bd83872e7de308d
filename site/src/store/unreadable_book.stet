// The text of a saved book that can't be read, which someone may want to mend and restore.
import storage
import ../store
import ./saved_book { stored_text }

// The book's slot copies text that it can't read to this key, as it saves over it.
live set_aside = storage.slot("book.unread", "", from_text: as_it_is, area: :unsent)

fn as_it_is(text: Str) -> Text? { text }

pub live is_kept = store.is_unreadable or @set_aside.found is not none

pub fn text() -> Text? {
  if store.is_unreadable { stored_text() } else { @set_aside.found }
}
