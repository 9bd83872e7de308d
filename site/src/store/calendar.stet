// Today, and the day that the book is being read for.
import locale
import ../rules/days { Day }

fn local_day() -> Day {
  (locale.local_date(Clock.now()) else panic("the clock is outside the calendar")).day_number()
}

pub var today = local_day()

pub fn look_at_clock() { @today = local_day() }

// A tab may be left open overnight.
task follow_the_calendar {
  loop {
    await sleep(1m)
    look_at_clock()
  }
}

var chosen_day: Day? = none
pub live day: Day = @chosen_day else @today

pub fn show_day(chosen: Day) {
  @chosen_day = if chosen == @today { none } else { chosen }
}
