// The book that's saved in this browser, and the day that it's being read for.
import locale
import router
import storage
import extra/undo
import widgets/toasts
import ./rules/backup
import ./rules/book { Book }
import ./rules/days { Day }
import ./rules/renaming { Plan, Rename }
import ./rules/sample { sample_book }

fn local_day() -> Day {
  (locale.local_date(Clock.now()) else panic("the clock is outside the calendar")).day_number()
}

pub var today = local_day()

// A tab may be left open overnight.
task follow_the_calendar {
  loop {
    await sleep(1m)
    @today = local_day()
  }
}

var chosen_day: Day? = none
pub live day: Day = @chosen_day else @today

pub fn show_day(chosen: Day) {
  @chosen_day = if chosen == @today { none } else { chosen }
}

// The renames that were made in this tab and haven't been undone, for picked categories to follow.
pub var renames = List<Rename>()

data Version { book: Book, renames: List<Rename> }

var history = undo.History<Version>.new(max_steps: 50)

live sample = sample_book(@today)

// Once another tab has saved, an Undo here would erase its work.
live slot = storage.slot(
  "book",
  @sample,
  from_text: backup.from_text,
  to_text: backup.to_text,
  area: :unsent,
  on.outside_change: @history.clear(),
)

// From a failed save until the next good one, the slot takes no other tab's book. So meanwhile this
// tab watches storage itself, for anything but the text that its save left there.
type Saving = saved | failed(stored: Text?) | overtaken(stored: Text)

var saving = Saving.saved
var saved_renames = List<Rename>()  // As of the last good save.
live other_tabs = storage.watch("book", on.outside_change: take_up_other_save())

fn take_up_other_save() {
  if @saving is :saved { return }
  stored = Storage.get(:unsent, "book") else return
  if @saving == :failed(stored) or @saving == :overtaken(stored) { return }
  if @saving is :failed(_) {
    notice = "Another tab saved the book, so this tab's unsaved changes are gone."
    toasts.show(notice, kind: :warning, duration: 0s)
  }

  (@saving, @renames) = (:overtaken(stored), copy @saved_renames)
  @history.clear()
}

live found: Book? = if @saving is :overtaken(text) { backup.from_text(text) } else { @slot.found }

pub live book: Book = @found else @sample
pub live is_first_visit = @found is none and not @is_unreadable
pub live is_unreadable = if @saving is :overtaken(_) { @found is none } else { @slot.is_unreadable }
pub live can_undo = @history.can_undo()
pub live can_redo = @history.can_redo()

// The slot copies text that it can't read to this key, as it saves over it.
live set_aside = storage.slot("book.unread", "", from_text: as_it_is, area: :unsent)

fn as_it_is(text: Str) -> Text? { text }

pub live has_unreadable_book = @is_unreadable or @set_aside.found is not none

pub fn unreadable_book() -> Text? {
  if @is_unreadable { Storage.get(:unsent, "book") } else { @set_aside.found }
}

// A change that couldn't be stored is only in this tab. A reload would lose it, so the browser asks
// first, but going to another screen wouldn't.
live leaving = router.hold_before_leaving(@saving is :failed(_), "Leave without saving?")

task allow_other_screens {
  run while @leaving.is_held

  @leaving.go_on()
}

// The day may have ended, or another tab may have saved, without this one having heard of it yet.
pub fn catch_up() {
  @today = local_day()
  @slot.read_again()
  take_up_other_save()
}

fn latest() -> Version {
  catch_up()
  Version { book: @book, renames: @renames }
}

fn keep(take next: Version) {
  @renames = copy next.renames
  @slot.set(take next.book)
  if @slot.has_failed {
    @saving = :failed(Storage.get(:unsent, "book"))
  } else {
    (@saving, @saved_renames) = (:saved, copy @renames)
  }
}

// Saves a change as one step that can be undone. If it fails, nothing is saved.
pub fn change<E>(make_change: fn(edit Book) fails E) fails E {
  var next = latest()
  @history.change(edit next, it => make_change(edit it.book))
  keep(next)
}

pub fn rename_category(plan: Plan) {
  var next = latest()
  @history.change(edit next, it => {
    plan.save(edit it.book)
    it.renames.push(plan.rename)
  })

  keep(next)
}

pub fn undo_change() {
  var next = latest()
  if @history.undo(edit next) { keep(next) }
}

pub fn redo_change() {
  var next = latest()
  if @history.redo(edit next) { keep(next) }
}
