// Gives a category a new name, or merges it into another.
import unicode
import ./agreement { Agreement, AgreementId, Goods }
import ./agreements { Agreements }
import ./book { Book }
import ./catalog { Customer, Order, Product }
import ./days { Day }
import ./edits { is_same_name }
import ./increase { is_promised }
import ./money { Quantity }
import ./pricing { quote }

// In a merge, `to` was a category already.
pub data Rename { from: Text, to: Text, is_merge: Bool }

pub type Refusal = unnamed | gone | clash(moving: AgreementId, staying: AgreementId)

// A rename that has been worked out on a copy of the book, to be asked about and then saved.
pub type Plan { pub readonly rename: Rename, pub readonly before: Book, pub readonly after: Book }
  claim @rename.turns_into(@before, @after)
  claim @rename.is_merge == (@rename.to != @rename.from and @before.names_category(@rename.to))

// Nothing is added or removed, and all that changes is the category of what had the old one.
spec fn Rename.turns_into(self, before: Book, after: Book) -> Bool {
  identical(before, Book { ..after, products: before.products, agreements: before.agreements })
    and @turns_agreements_into(before.agreements, after.agreements)
    and after.products.size == before.products.size
    and every at, was in before.products { @turns_product_into(was, after.products[at]) }
}

spec fn Rename.turns_product_into(self, was: Product, now: Product) -> Bool {
  identical(was, Product { ..now, category: was.category })
    and now.category == if was.category == @from { @to } else { was.category }
}

spec fn Rename.turns_agreements_into(self, before: Agreements, after: Agreements) -> Bool {
  after.next_id == before.next_id
    and (every id, _ in after.by_id { before.by_id.has(id) })
    and every id, was in before.by_id { after.by_id.get(id) == @moved(was) }
}

spec fn Rename.moved(self, one: Agreement) -> Agreement {
  if one.goods == :category(@from) { Agreement { ..one, goods: :category(@to) } } else { one }
}

spec fn Rename.leaves_overlap(self, all: Agreements) -> Bool {
  any id, one in all.by_id {
    any other_id, other in all.by_id { id != other_id and @moved(one).clashes_with(@moved(other)) }
  }
}

pub fn Plan.new(book: Book, from: Str, typed: Str) -> Plan {
  spec trimmed = unicode.trim(typed)
  spec is_taken = any other: Text { is_another_named(book, other, from, trimmed) }
  spec is_well_asked = book.names_category(from) and not trimmed.is_empty()

  claim if succeeds {
    is_well_asked and identical(result.before, book) and result.rename.from == from
  }

  // Another category's name makes a merge, in its spelling. Any other is taken as it's typed.
  claim if succeeds {
    if is_taken and trimmed != from {
      result.rename.is_merge and is_another_named(book, result.rename.to, from, trimmed)
    } else {
      not result.rename.is_merge and result.rename.to == trimmed
    }
  }

  // Nothing else is refused but a merge that would leave an overlap.
  claim if fails and is_well_asked {
    any to: Text {
      is_another_named(book, to, from, trimmed)
        and Rename { from, to, is_merge: true }.leaves_overlap(book.agreements)
    }
  }

  known = book.categories()
  if not known.has(from) { fail Refusal.gone }
  name = unicode.trim(typed)
  if name.is_empty() { fail Refusal.unnamed }

  to = spelling(name, from, known)
  rename = Rename { from, to, is_merge: to != from and known.has(to) }
  after = Book {
    ..book,
    products: book.products.map(product => rename.on_product(product)),
    agreements: rename.on_agreements(book.agreements),
  }

  Plan { rename, before: book, after }
}

spec fn is_another_named(book: Book, other: Str, from: Str, name: Str) -> Bool {
  book.names_category(other) and other != from and (other == name or is_same_name(other, name))
}

// An exact match comes first, since a backup that was edited by hand can have "Tea" beside "TEA".
fn spelling(name: Str, from: Str, known: [Text]) -> Text {
  if known.has(name) { return name }
  known.first_where(other => other != from and is_same_name(other, name)) else name
}

fn Rename.on_product(self, product: Product) -> Product {
  if product.category == @from { Product { ..product, category: @to } } else { product }
}

fn Rename.on_agreements(self, all: Agreements) -> Agreements {
  claim fails == @leaves_overlap(all)
  claim if succeeds { @turns_agreements_into(all, result) }

  var after = all
  for id, one in all.by_id {
    invariant after.next_id == all.next_id
      and every other, _ in after.by_id { all.by_id.has(other) }
    invariant every other, was in all.by_id {
      after.by_id.get(other) == if _rest.has(other) { was } else { @moved(was) }
    }

    if one.goods != :category(@from) { continue }
    after.save(id, Agreement { ..copy one, goods: :category(@to) }) catch refusal {
      :clash(other) = refusal else panic("it's a saved agreement, and only its category is new")
      fail Refusal.clash(id, other)
    }
  }

  after
}

pub fn Plan.moved_products(self) -> Int {
  @before.products.count(product => product.category == @rename.from)
}

pub fn Plan.moved_agreements(self) -> Int {
  @before.agreements.by_id.count((_, one) => one.goods == :category(@rename.from))
}

pub type BookChanged {}

pub fn Plan.save(self, edit book: Book) {
  claim succeeds == (old book == @before)
  claim if succeeds { identical(book, @after) } else { identical(book, old book) }

  if book != @before { fail BookChanged {} }
  book = copy @after
}

// Only a merge can change a price, and not even that changes one that's promised.
pub proof fn renames_keep_prices(
  plan: Plan,
  customer: Customer,
  at: Size,
  quantity: Quantity,
  day: Day,
) {
  require at < plan.before.products.size

  spec order = Order { customer, product: plan.before.products[at], quantity, day }
  spec later = Order { ..order, product: plan.after.products[at] }
  spec is_kept = quote(plan.after.agreements, later) == quote(plan.before.agreements, order)

  claim if not plan.rename.is_merge { is_kept }
  claim if is_promised(plan.before.agreements, order) { is_kept }

  (before, after) = (plan.before.agreements, plan.after.agreements)
  if is_promised(before, order) { increase.promises_decide(before, after, order, later) }
  if not plan.rename.is_merge {
    prove every _, one in before.by_id { plan.rename.moved(one).covers(later) == one.covers(order) }
    prove after.winner(later) == before.winner(order)
  }
}

// What's now the name of a category that was picked when the `earlier` renames had been made. Those
// that aren't among the `current` ones have been undone. The category that a merge went into was
// there before it, so that keeps its name.
pub fn followed(picked: Str, earlier: [Rename], current: [Rename]) -> Text {
  var shared = 0
  while shared < earlier.size and current.get(shared) == earlier[shared] { shared += 1 }

  var name: Text = picked
  for undone in reverse earlier[shared..] {
    if name == undone.to and not undone.is_merge { name = copy undone.from }
  }

  for made in current[shared..] {
    if name == made.from { name = copy made.to }
  }

  name
}
