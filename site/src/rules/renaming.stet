// Gives a category a new name, or merges it into another.
import unicode
import ./agreement { Agreement, AgreementId, Goods }
import ./agreements { Agreements }
import ./book { Book }
import ./catalog { Product }
import ./edits { is_same_name }

// In a merge, `to` was a category already.
pub data Rename { from: Text, to: Text, is_merge: Bool }

pub type Refusal = unnamed | gone | clash(moving: AgreementId, staying: AgreementId)

// A rename that has been worked out on a copy of the book, to be asked about and then saved.
pub type Plan { pub readonly rename: Rename, pub readonly before: Book, pub readonly after: Book }

pub fn Plan.new(book: Book, from: Str, typed: Str) -> Plan {
  known = book.categories()
  if not known.has(from) { fail Refusal.gone }
  name = unicode.trim(typed)
  if name.is_empty() { fail Refusal.unnamed }

  to = spelling(name, from, known)
  rename = Rename { from, to, is_merge: to != from and known.has(to) }
  after = Book {
    ..book,
    products: book.products.map(product => rename.on_product(product)),
    agreements: rename.on_agreements(book.agreements),
  }

  Plan { rename, before: book, after }
}

// An exact match comes first, since a backup that was edited by hand can have "Tea" beside "TEA".
fn spelling(name: Str, from: Str, known: [Text]) -> Text {
  if known.has(name) { return name }
  known.first_where(other => other != from and is_same_name(other, name)) else name
}

fn Rename.on_product(self, product: Product) -> Product {
  if product.category == @from { Product { ..product, category: @to } } else { product }
}

fn Rename.on_agreements(self, all: Agreements) -> Agreements {
  var after = all
  for id, one in all.by_id {
    if one.goods != :category(@from) { continue }
    after.save(id, Agreement { ..copy one, goods: :category(@to) }) catch refusal {
      :clash(other) = refusal else panic("it's a saved agreement, and only its category is new")
      fail Refusal.clash(id, other)
    }
  }

  after
}

pub fn Plan.moved_products(self) -> Int {
  @before.products.count(product => product.category == @rename.from)
}

pub fn Plan.moved_agreements(self) -> Int {
  @before.agreements.by_id.count((_, one) => one.goods == :category(@rename.from))
}

pub type BookChanged {}

pub fn Plan.save(self, edit book: Book) {
  if book != @before { fail BookChanged {} }
  book = copy @after
}

// What's now the name of a category that was picked when the `earlier` renames had been made. Those
// that aren't among the `current` ones have been undone. The category that a merge went into was
// there before it, so that keeps its name.
pub fn followed(picked: Str, earlier: [Rename], current: [Rename]) -> Text {
  var shared = 0
  while shared < earlier.size and current.get(shared) == earlier[shared] { shared += 1 }

  var name: Text = picked
  for undone in reverse earlier[shared..] {
    if name == undone.to and not undone.is_merge { name = copy undone.from }
  }

  for made in current[shared..] {
    if name == made.from { name = copy made.to }
  }

  name
}
