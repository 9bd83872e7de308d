// The new list prices and costs that a change already planned would bring down.
import ../catalog { Product }
import ../days { Day }
import ../money { Price }
import ../schedule { Schedule }
import ./sheet { Column }

pub data Fall { product: Text, column: Column, day: Day, to: Price }

// `after` begins with the products of `before`, in the same order.
pub fn find(before: [Product], after: [Product], start: Day) -> List<Fall> {
  var found = List<Fall>()
  for at, was in before {
    if fall(was.name, :list, was.list, after[at].list, start) is some(it) { found.push(it) }
    if fall(was.name, :cost, was.cost, after[at].cost, start) is some(it) { found.push(it) }
  }

  found
}

fn fall(product: Str, column: Column, was: Schedule, now: Schedule, start: Day) -> Fall? {
  if now.on(start) == was.on(start) { return none }
  day = try was.fall_from(start, now.on(start))
  Fall { product, column, day, to: was.on(day) }
}
