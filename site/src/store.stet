// The book that every screen shows, and each change to it, as a step that can be undone.
import extra/undo
import ./rules/book { Book }
import ./rules/renaming { Plan, Rename }
import ./rules/sample { sample_book }
import ./store/calendar
import ./store/saved_book { saved_book }

// The renames that were made in this tab and haven't been undone, for picked categories to follow.
pub var renames = List<Rename>()
var saved_renames = List<Rename>()  // As of the last good save.

data Version { book: Book, renames: List<Rename> }

var history = undo.History<Version>.new(max_steps: 50)

live sample = sample_book(calendar.today)
live stored = saved_book(@sample, on.taken_up: start_afresh())

// Once another tab has saved, an Undo here would erase its work.
fn start_afresh() {
  @history.clear()
  @renames = copy @saved_renames
}

pub live book: Book = @stored.found else @sample
pub live is_unreadable = @stored.is_unreadable
pub live is_first_visit = @stored.found is none and not @is_unreadable
pub live can_undo = @history.can_undo()
pub live can_redo = @history.can_redo()

// The day may have ended, or another tab may have saved, without this one having heard of it yet.
pub fn catch_up() {
  calendar.look_at_clock()
  @stored.read_again()
}

fn latest() -> Version {
  catch_up()
  Version { book: @book, renames: @renames }
}

fn keep(take next: Version) {
  @renames = copy next.renames
  if @stored.save(take next.book) { @saved_renames = copy @renames }
}

// Saves a change as one step that can be undone. If it fails, nothing is saved.
pub fn change<E>(make_change: fn(edit Book) fails E) fails E {
  var next = latest()
  @history.change(edit next, it => make_change(edit it.book))
  keep(next)
}

pub fn rename_category(plan: Plan) {
  var next = latest()
  @history.change(edit next, it => {
    plan.save(edit it.book)
    it.renames.push(plan.rename)
  })

  keep(next)
}

pub fn undo_change() {
  var next = latest()
  if @history.undo(edit next) { keep(next) }
}

pub fn redo_change() {
  var next = latest()
  if @history.redo(edit next) { keep(next) }
}
