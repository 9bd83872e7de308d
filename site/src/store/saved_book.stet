// The book in this browser's storage, which other tabs share, and which may be full.
import router
import storage
import widgets/toasts
import ../rules/backup
import ../rules/book { Book }

// Where this tab's book stands. From a failed save until the next good one, the slot holds on to
// the book that it couldn't store, and takes no other tab's.
type Saving =
  // The slot has the stored book.
  | saved
  // The slot's book is only in this tab, and `stored` is what the failed save left in storage.
  | failed(stored: Text?)
  // Another tab has saved since the failure. Its book, `stored`, is used in place of the slot's.
  | overtaken(stored: Text)

pub fn stored_text() -> Text? { Storage.get(:unsent, "book") }

// `on.taken_up` runs when another tab's book takes the place of this one's, saved or not.
pub helper saved_book(default: Book, on.taken_up) {
  var saving = Saving.saved

  live slot = storage.slot(
    "book",
    default,
    from_text: backup.from_text,
    to_text: backup.to_text,
    area: :unsent,
    on.outside_change: on.taken_up(),
  )

  // This hears of other tabs while the slot doesn't.
  live other_tabs = storage.watch("book", on.outside_change: take_up_after_failure())

  pub live found: Book? = if @saving is :overtaken(text) {
    backup.from_text(text)
  } else {
    @slot.found
  }

  pub live is_unreadable = if @saving is :overtaken(_) {
    @found is none
  } else {
    @slot.is_unreadable
  }

  // A reload would lose a change that couldn't be stored, so the browser asks first. Going to
  // another screen wouldn't.
  live leaving = router.hold_before_leaving(@saving is :failed(_), "Leave without saving?")

  task allow_other_screens {
    run while @leaving.is_held

    @leaving.go_on()
  }

  fn take_up_after_failure() {
    if @saving is :saved { return }
    stored = stored_text() else return
    if @saving == :failed(stored) or @saving == :overtaken(stored) { return }
    if @saving is :failed(_) {
      notice = "Another tab saved the book, so this tab's unsaved changes are gone."
      toasts.show(notice, kind: :warning, duration: 0s)
    }

    @saving = :overtaken(stored)
    on.taken_up()
  }

  pub fn read_again() {
    @slot.read_again()
    take_up_after_failure()
  }

  // Returns false if the book couldn't be stored, and so is only in this tab.
  pub fn save(take next: Book) -> Bool {
    @slot.set(take next)
    @saving = if @slot.has_failed { :failed(stored_text()) } else { :saved }
    not @slot.has_failed
  }
}
