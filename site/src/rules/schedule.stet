// An amount that changes over time, such as a list price or a cost. It has a value on every day.
import ./days { Day }
import ./money { Price, Rise }

// `opening` holds until the first change, and each change holds until the next.
pub data Schedule { opening: Price, changes: Map<Day, Price> = Map() }

pub fn Schedule.on(self, day: Day) -> Price {
  claim if every changed, _ in @changes { changed > day } { result == @opening }
  claim every changed, price in @changes {
    if changed <= day and not @changes_between(changed, day) { result == price }
  }

  @changes.get(@last_change(day) else return @opening) else never
}

spec fn Schedule.changes_between(self, after: Day, through: Day) -> Bool {
  any day, _ in @changes { after < day <= through }
}

pub spec fn Schedule.changes_only_on(self, days: [Day], after: Day) -> Bool {
  every day, _ in @changes { day <= after or days.has(day) }
}

// The latest day, up to this one, on which the amount changed.
pub fn Schedule.last_change(self, day: Day) -> Day? {
  claim if result is some(found) { found <= day and @changes.has(found) }
  claim every other, _ in @changes { other > day or (result is some(found) and other <= found) }

  @changes.keys().filter(other => other <= day).max()
}

pub fn Schedule.next_change(self, day: Day) -> Day? {
  @changes.keys().filter(other => other > day).min()
}

pub fn Schedule.agrees_with(self, other: Schedule) -> Bool {
  claim result == (@opening == other.opening and every day: Day { @on(day) == other.on(day) })

  @opening == other.opening
    and @changes.all((day, price) => other.on(day) == price)
    and other.changes.all((day, price) => @on(day) == price)
}

// The day of the next change after `day`, if that would bring this amount down.
pub fn Schedule.fall_from(self, day: Day, price: Price) -> Day? {
  claim every later: Day {
    (result == later)
      == (later > day
        and @changes.has(later)
        and not @changes_between(day, later - 1)
        and @on(later) < price)
  }

  next = try @next_change(day)
  if @on(next) < price { next } else { none }
}

// Sets the amount from `day` until the next change. Setting it back to what it was on the day
// before cancels that day's change.
pub fn Schedule.set(edit self, day: Day, price: Price) {
  claim every other: Day {
    if other < day or (old self).changes_between(day, other) {
      @on(other) == (old self).on(other)
    } else {
      @on(other) == price
    }
  }

  @changes.retain((other, _) => other != day)
  if @on(day) != price { @changes[day] = price }
}

// Raises the amount from `start` on. Changes that are already planned for later are raised too, or
// they would undo it. Returns none if an amount would be over the limit.
pub fn Schedule.raised(self, start: Day, rise: Rise) -> Schedule? {
  claim (result is not none) == @can_rise(start, rise)
  claim if result is some(raised) { @rises_to(raised, start, rise) }

  if rise.rate == 0 { return self }
  var changes = copy @changes
  changes[start] = @on(start)
  spec before = changes
  for day, edit price in changes {
    invariant every other: Day { changes.has(other) == before.has(other) }
    invariant every other, was in before {
      changes.get(other) == if other < start or _rest.has(other) { some(was) } else { rise.on(was) }
    }

    prove price == @on(day)
    if day >= start { price = try rise.on(price) }
  }

  Schedule { opening: @opening, changes }
}

pub spec fn Schedule.can_rise(self, start: Day, rise: Rise) -> Bool {
  every day: Day { day < start or rise.on(@on(day)) is not none }
}

pub spec fn Schedule.rises_to(self, raised: Schedule, start: Day, rise: Rise) -> Bool {
  every day: Day {
    if day < start { raised.on(day) == @on(day) } else { rise.on(@on(day)) == raised.on(day) }
  }
}
