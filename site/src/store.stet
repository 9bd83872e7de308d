// The book that every screen shows, and each change to it, as a step that can be undone.
import extra/undo
import ./rules/book { Book }
import ./rules/renaming { Rename }
import ./rules/sample { sample_book }
import ./store/calendar
import ./store/rename_log
import ./store/saved_book { saved_book }

data Version { book: Book, renames: List<Rename> }

var history = undo.History<Version>.new(max_steps: 50)

live sample = sample_book(calendar.today)
live stored = saved_book(@sample, on.taken_up: start_afresh())

// Once another tab has saved, an Undo here would erase its work.
fn start_afresh() {
  @history.clear()
  rename_log.drop_unstored()
}

pub live book: Book = @stored.found else @sample
pub live is_unreadable = @stored.is_unreadable
pub live is_first_visit = @stored.found is none and not @is_unreadable
pub live can_undo = @history.can_undo()
pub live can_redo = @history.can_redo()

// The day may have ended, or another tab may have saved, without this one having heard of it yet.
pub fn catch_up() {
  calendar.look_at_clock()
  @stored.read_again()
}

fn latest() -> Version {
  catch_up()
  Version { book: @book, renames: rename_log.renames }
}

fn keep(take next: Version) {
  is_stored = @stored.save(take next.book)
  rename_log.keep(take next.renames, is_stored)
}

// Saves a change as one step that can be undone. If it fails, nothing is saved. If it renames a
// category, `rename` lets the picks follow.
pub fn change<E>(make_change: fn(edit Book) fails E, rename: Rename? = none) fails E {
  take_step(latest(), make_change, rename)
}

// Returns false, and saves nothing, if the book is no longer the one that was expected.
pub fn change_if_still<E>(expected: Book, make_change: fn(edit Book) fails E) -> Bool fails E {
  now = latest()
  if now.book != expected { return false }
  take_step(now, make_change, none)
  true
}

fn take_step<E>(take next: Version, make_change: fn(edit Book) fails E, rename: Rename?) fails E {
  @history.change(edit next, it => {
    make_change(edit it.book)
    if rename is some(made) { it.renames.push(made) }
  })

  keep(next)
}

pub fn undo_change() {
  var next = latest()
  if @history.undo(edit next) { keep(next) }
}

pub fn redo_change() {
  var next = latest()
  if @history.redo(edit next) { keep(next) }
}
