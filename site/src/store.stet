// The book that's saved in this browser, and the day that it's being read for.
import locale
import storage
import ./rules/book { Book }
import ./rules/days { Day }
import ./rules/sample { sample_book }

fn local_day() -> Day {
  (locale.local_date(Clock.now()) else panic("the clock is outside the calendar")).day_number()
}

pub var today = local_day()

// A tab may be left open overnight.
task follow_the_calendar {
  loop {
    await sleep(1m)
    @today = local_day()
  }
}

var chosen_day: Day? = none
pub live day: Day = @chosen_day else @today

pub fn show_day(chosen: Day) {
  @chosen_day = if chosen == @today { none } else { chosen }
}

live slot = storage.slot("book", sample_book(@today), area: :unsent)
pub live book: Book = @slot.value
