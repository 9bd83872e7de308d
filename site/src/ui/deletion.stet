// Deletes what an editor has open.
import widgets/toasts
import ../rules/book { Book }
import ../rules/edits
import ../rules/succession
import ../store
import ./asking { ask_and_change }
import ./editor { Subject }
import ./words

// Returns false if it asked first, and then didn't go ahead.
pub fn delete_subject(subject: Subject, name: Text) -> Bool {
  if caution_for(store.book, subject, name) is some(caution) {
    is_deleted = await ask_and_change(
      copy store.book,
      caution.title,
      detail: caution.detail,
      accept: caution.accept,
      if_changed: "The book changed in another tab, so nothing was deleted.",
      make_change: book => remove(edit book, subject),
      is_destructive: true,
    )

    if not is_deleted { return false }
  } else {
    store.change(book => remove(edit book, subject))
  }

  toasts.show("Deleted “{name}”.")
  true
}

fn remove(edit book: Book, subject: Subject) {
  match subject {
    :agreement(id) => book.agreements.remove(id)
    :customer(id) => edits.delete_customer(edit book, id)
    :group(id) => edits.delete_group(edit book, id)
    :product(id) => edits.delete_product(edit book, id)
  }
}

data Caution { title: Text, detail: Text, accept: Text }

// A deletion can be undone, so it's asked about only if agreements would go along with it, or if a
// net price that follows it would stay.
fn caution_for(book: Book, subject: Subject, name: Str) -> Caution? {
  all = book.agreements
  match subject {
    :agreement(id) => {
      // What's deleted is the saved agreement, whatever has been typed since.
      next = try succession.successor(all, try book.agreement(id))
      detail = "{words.takeover(next)} That one won't be deleted."
      Caution { title: "Delete “{name}”?", detail, accept: "Delete it" }
    }
    :customer(id) => taking_along(name, all.by_id.count((_, one) => one.buyers == :customer(id)))
    :group(id) => taking_along(name, all.by_id.count((_, one) => one.buyers == :group(id)))
    :product(id) => taking_along(name, all.by_id.count((_, one) => one.goods == :product(id)))
  }
}

fn taking_along(name: Str, agreements: Int) -> Caution? {
  if agreements == 0 { return none }
  detail = "This also deletes {agreements.with_noun("agreement", "agreements")}."
  Caution { title: "Delete {name}?", detail, accept: "Delete all" }
}
