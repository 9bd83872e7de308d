// What a preview lists. It's found by comparing the two books, so it can't drift from what's saved.
import ../agreement { Agreement }
import ../book { Book }
import ../catalog { Customer, Group, GroupId, Product }
import ../days { Day }
import ../money { Price }

pub type Shift =
  | group(was: GroupId?, now: GroupId?)
  | category(was: Text, now: Text)
  | list(was: Price, now: Price)
  | cost(was: Price, now: Price)

// A customer or a product that changes. `at` is its position in both books.
pub data Change { at: Int, name: Text, shifts: List<Shift> }

pub data Difference {
  groups: List<Group>,
  categories: List<Text>,
  customers: List<Customer>,
  products: List<Product>,
  agreements: List<Agreement>,
  changed_customers: List<Change>,
  changed_products: List<Change>,
}

// Groups and categories aren't counted, since no row is about one.
pub fn Difference.new_count(self) -> Int { @customers.size + @products.size + @agreements.size }

pub fn Difference.changes(self) -> List<Change> { @changed_customers + @changed_products }

// `after` has all that `before` has, in the same order, and then what's new.
pub fn between(before: Book, after: Book, start: Day) -> Difference {
  old_categories = before.categories()
  Difference {
    groups: after.groups[before.groups.size..],
    categories: after.categories().filter(name => not old_categories.has(name)),
    customers: after.customers[before.customers.size..],
    products: after.products[before.products.size..],
    agreements: after.agreements.by_id
      .filter((id, _) => not before.agreements.by_id.has(id))
      .values(),
    changed_customers: customer_changes(before.customers, after.customers),
    changed_products: product_changes(before.products, after.products, start),
  }
}

fn customer_changes(before: [Customer], after: [Customer]) -> List<Change> {
  var found = List<Change>()
  for at, was in before {
    if was.group != after[at].group {
      found.push(Change { at, name: was.name, shifts: [:group(was.group, after[at].group)] })
    }
  }

  found
}

fn product_changes(before: [Product], after: [Product], start: Day) -> List<Change> {
  var found = List<Change>()
  for at, was in before {
    shifts = product_shifts(was, after[at], start)
    if not shifts.is_empty() { found.push(Change { at, name: was.name, shifts }) }
  }

  found
}

fn product_shifts(was: Product, now: Product, start: Day) -> List<Shift> {
  (old_list, new_list) = (was.list.on(start), now.list.on(start))
  (old_cost, new_cost) = (was.cost.on(start), now.cost.on(start))
  var shifts = List<Shift>()
  if was.category != now.category { shifts.push(:category(was.category, now.category)) }
  if old_list != new_list { shifts.push(:list(old_list, new_list)) }
  if old_cost != new_cost { shifts.push(:cost(old_cost, new_cost)) }
  shifts
}
