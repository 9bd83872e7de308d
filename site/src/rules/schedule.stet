// An amount that changes over time, such as a list price or a cost. It has a value on every day.
import ./days { Day }
import ./money { Price, Rise }

// `opening` holds until the first change, and each change holds until the next.
pub data Schedule { opening: Price, changes: Map<Day, Price> = Map() }

pub fn Schedule.on(self, day: Day) -> Price {
  @changes.get(@last_change(day) else return @opening) else never
}

// The latest day, up to this one, on which the amount changed.
pub fn Schedule.last_change(self, day: Day) -> Day? {
  claim if result is some(found) { found <= day and @changes.has(found) }
  claim every other, _ in @changes { other > day or (result is some(found) and other <= found) }

  @changes.keys().filter(other => other <= day).max()
}

pub fn Schedule.next_change(self, day: Day) -> Day? {
  @changes.keys().filter(other => other > day).min()
}

// Sets the amount from `day` until the next change. Setting it back to what it was on the day
// before cancels that day's change.
pub fn Schedule.set(edit self, day: Day, price: Price) {
  @changes.retain((other, _) => other != day)
  if @on(day) != price { @changes[day] = price }
}

// Raises the amount from `start` on. Changes that are already planned for later are raised too, or
// they would undo it. Returns none if an amount would be over the limit.
pub fn Schedule.raised(self, start: Day, rise: Rise) -> Schedule? {
  claim if result is some(raised) {
    every day: Day {
      if day < start { raised.on(day) == @on(day) } else { rise.on(@on(day)) == raised.on(day) }
    }
  }

  if rise.rate == 0 { return self }
  var changes = copy @changes
  changes[start] = @on(start)
  spec before = changes
  for day, edit price in changes {
    invariant every other: Day { changes.has(other) == before.has(other) }
    invariant every other, was in before {
      changes.get(other) == if other < start or _rest.has(other) { some(was) } else { rise.on(was) }
    }

    if day >= start { price = try rise.on(price) }
  }

  Schedule { opening: @opening, changes }
}
