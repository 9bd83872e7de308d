// A question that comes before a change to the book.
import widgets/dialog
import widgets/toasts
import ../rules/book { Book }
import ../store

// Asks, and makes the change only if the answer is yes and the book is still the one that it asked
// about. If the book isn't, it says `if_changed`. Returns whether the change was made.
pub fn ask_and_change<E>(
  asked_about: Book,
  title: Text,
  detail: Text,
  accept: Text,
  if_changed: Text,
  make_change: fn(edit Book) fails E,
  is_destructive: Bool = false,
) -> Bool fails E {
  is_accepted =
    await dialog.confirm(title, detail: detail, accept: accept, is_destructive: is_destructive)
  if not is_accepted { return false }

  // While the question was open, the day may have ended, or another tab may have saved.
  is_made = store.change_if_still(asked_about, make_change)
  if not is_made { toasts.show(if_changed, kind: :warning) }
  is_made
}
