// What a preview lists. It's found by comparing the two books, so it can't drift from what's saved.
import ../agreement { Agreement }
import ../book { Book }
import ../catalog { Customer, Group, GroupId, Product }
import ../days { Day }
import ../money { Price }
import ../schedule { Schedule }

pub type Shift =
  | group(was: GroupId?, now: GroupId?)
  | category(was: Text, now: Text)
  | list(was: Price, now: Price)
  | cost(was: Price, now: Price)

// A customer or a product that changes. `at` is its position in both books.
pub data Change { at: Int, name: Text, shifts: List<Shift> }

pub data Difference {
  groups: List<Group>,
  categories: List<Text>,
  customers: List<Customer>,
  products: List<Product>,
  agreements: List<Agreement>,
  changed_customers: List<Change>,
  changed_products: List<Change>,
}

// Groups and categories aren't counted, since no row is about one.
pub fn Difference.new_count(self) -> Int { @customers.size + @products.size + @agreements.size }

pub fn Difference.changes(self) -> List<Change> { @changed_customers + @changed_products }

pub fn between(before: Book, after: Book, start: Day) -> Difference {
  proved require grows_into(before, after, start)
  claim result.is_between(before, after, start)

  old_categories = before.categories()
  Difference {
    groups: after.groups[before.groups.size..],
    categories: after.categories().filter(name => not old_categories.has(name)),
    customers: after.customers[before.customers.size..],
    products: after.products[before.products.size..],
    agreements: after.agreements.by_id
      .filter((id, _) => not before.agreements.by_id.has(id))
      .values(),
    changed_customers: customer_changes(before.customers, after.customers),
    changed_products: product_changes(before.products, after.products, start),
  }
}

fn customer_changes(before: [Customer], after: [Customer]) -> List<Change> {
  require before.size <= after.size
  claim are_customer_changes(result, before, after)

  var found = List<Change>()
  for at, was in before {
    if was.group != after[at].group {
      found.push(Change { at, name: was.name, shifts: [:group(was.group, after[at].group)] })
    }
  }

  found
}

fn product_changes(before: [Product], after: [Product], start: Day) -> List<Change> {
  require before.size <= after.size
  claim are_product_changes(result, before, after, start)

  var found = List<Change>()
  for at, was in before {
    shifts = product_shifts(was, after[at], start)
    if not shifts.is_empty() { found.push(Change { at, name: was.name, shifts }) }
  }

  found
}

fn product_shifts(was: Product, now: Product, start: Day) -> List<Shift> {
  claim are_shifts(result, was, now, start) and result.is_empty() == look_alike(was, now, start)

  (old_list, new_list) = (was.list.on(start), now.list.on(start))
  (old_cost, new_cost) = (was.cost.on(start), now.cost.on(start))
  var shifts = List<Shift>()
  if was.category != now.category { shifts.push(:category(was.category, now.category)) }
  if old_list != new_list { shifts.push(:list(old_list, new_list)) }
  if old_cost != new_cost { shifts.push(:cost(old_cost, new_cost)) }
  shifts
}

// All that an import may do: add things, move customers, and set products' categories and their
// amounts from `start`. It renames nothing, deletes nothing and edits no agreement.
pub spec fn grows_into(before: Book, after: Book, start: Day) -> Bool {
  identical((before.margin_floor, before.increases), (after.margin_floor, after.increases))
    and identical((before.receipts, before.views), (after.receipts, after.views))
    and keeps_groups(before.groups, after.groups)
    and keeps_customers(before.customers, after.customers)
    and keeps_products(before.products, after.products, start)
    and every id, one in before.agreements.by_id { after.agreements.by_id.get(id) == one }
}

spec fn keeps_groups(before: [Group], after: [Group]) -> Bool {
  before.size <= after.size and every at, was in before { after[at] == was }
}

spec fn keeps_customers(before: [Customer], after: [Customer]) -> Bool {
  before.size <= after.size
    and every at, was in before { after[at].id == was.id and after[at].name == was.name }
}

spec fn keeps_products(before: [Product], after: [Product], start: Day) -> Bool {
  before.size <= after.size and every at, was in before { is_kept(was, after[at], start) }
}

pub spec fn is_kept(was: Product, now: Product, start: Day) -> Bool {
  now.id == was.id
    and now.name == was.name
    and is_set_once(was.list, now.list, start)
    and is_set_once(was.cost, now.cost, start)
}

// Its amount on `start` holds until the next change that was planned, and other days keep theirs.
spec fn is_set_once(was: Schedule, now: Schedule, start: Day) -> Bool {
  if now.on(start) == was.on(start) { return identical(now, was) }
  every day: Day {
    is_reached = start <= day and not any planned, _ in was.changes { start < planned <= day }
    now.on(day) == if is_reached { now.on(start) } else { was.on(day) }
  }
}

// Whether this lists all that differs, and nothing else.
pub spec fn Difference.is_between(self, before: Book, after: Book, start: Day) -> Bool {
  after.groups == before.groups + @groups
    and before.customers.size <= after.customers.size
    and @customers == after.customers[before.customers.size..]
    and before.products.size <= after.products.size
    and identical(@products[..], after.products[before.products.size..])
    and (every id, one in after.agreements.by_id {
      before.agreements.by_id.has(id) or @agreements.has(one)
    })
    and (every one in @agreements {
      any id, added in after.agreements.by_id {
        added == one and not before.agreements.by_id.has(id)
      }
    })
    and are_customer_changes(@changed_customers, before.customers, after.customers)
    and are_product_changes(@changed_products, before.products, after.products, start)
}

spec fn are_customer_changes(found: [Change], before: [Customer], after: [Customer]) -> Bool {
  require before.size <= after.size

  (every at, was in before {
    was.group == after[at].group or any it in found { it.at == at }
  })
    and every it in found {
      before.get(it.at) is some(was)
        and it.name == was.name
        and was.group != after[it.at].group
        and it.shifts == [:group(was.group, after[it.at].group)]
    }
}

spec fn are_product_changes(
  found: [Change],
  before: [Product],
  after: [Product],
  start: Day,
) -> Bool {
  require before.size <= after.size

  (every at, was in before {
    look_alike(was, after[at], start) or any it in found { it.at == at }
  })
    and every it in found {
      before.get(it.at) is some(was)
        and it.name == was.name
        and not look_alike(was, after[it.at], start)
        and are_shifts(it.shifts, was, after[it.at], start)
    }
}

spec fn look_alike(was: Product, now: Product, day: Day) -> Bool {
  was.category == now.category
    and was.list.on(day) == now.list.on(day)
    and was.cost.on(day) == now.cost.on(day)
}

spec fn are_shifts(found: [Shift], was: Product, now: Product, day: Day) -> Bool {
  every shift: Shift {
    found.has(shift) == match shift {
      :group(_, _) => false
      :category(from, to) => from != to and from == was.category and to == now.category
      :list(from, to) => from != to and from == was.list.on(day) and to == now.list.on(day)
      :cost(from, to) => from != to and from == was.cost.on(day) and to == now.cost.on(day)
    }
  }
}
