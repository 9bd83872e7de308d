import time

// The rules count in days since 1970, and only the screens turn those into dates.
pub type Day = time.DayNumber

// A run of days that includes both its ends. Without a `last`, it goes on until further notice.
pub data Period { first: Day, last: Day? = none } where first <= (last else first)

pub fn Period.has(self, day: Day) -> Bool { @first <= day and not @ends_before(day) }

pub fn Period.ends_before(self, day: Day) -> Bool { @last is some(last) and last < day }

pub fn Period.day_after(self) -> Day? { Day.of((try @last) + 1) }

pub fn Period.overlaps(self, other: Period) -> Bool {
  claim result == any day: Day { @has(day) and other.has(day) }

  start = max(@first, other.first)
  @has(start) and other.has(start)
}

test "a period includes its first day and its last" {
  week = Period { first: 10, last: 16 }
  expect not week.has(9) and week.has(10) and week.has(16) and not week.has(17)
  expect week.overlaps(Period { first: 16 }) and not week.overlaps(Period { first: 17 })
}
