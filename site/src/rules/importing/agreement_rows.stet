// What the rows of an agreements file do to the book.
import unicode
import ../agreement { Agreement, Buyers, Goods, Tier }
import ../agreements { Agreements }
import ../book { Book }
import ../days { Day, Period }
import ../edits
import ../money { Price, Quantity }
import ./cells
import ./difference
import ./faults { BadRow, Fault }
import ./names { Names }
import ./plan { Trial }
import ./sheet { Row }

// One agreement's rows. If any of them is bad, it has fewer breaks than rows.
data Draft { agreement: Agreement, rows: List<Int> = [], first_rows: Map<Quantity, Int> = Map() }

pub fn tried(book: Book, rows: [Row]) -> Trial {
  claim every start: Day { difference.grows_into(book, result.after, start) }

  var by_row = Map<Int, Fault>()
  drafts = drafts_in(rows, Directory(book), edit by_row)
  new = drafts.filter(draft => not book.agreements.by_id.any((_, one) => draft.could_be(one)))

  var after = copy book
  for draft in new {
    if draft.clash(book.agreements, new) is some(fault) {
      for number in draft.rows {
        if not by_row.has(number) { by_row[number] = fault }
      }
    } else if draft.is_whole() {
      _ = after.agreements.save(none, draft.agreement) catch _ { panic("it has no flaw or clash") }
    }
  }

  Trial {
    after,
    accepted: drafts.count(draft => draft.rows.all(number => not by_row.has(number))),
    bad_rows: by_row.map((number, fault) => BadRow { number, fault }),
  }
}

fn drafts_in(rows: [Row], directory: Directory, edit by_row: Map<Int, Fault>) -> List<Draft> {
  var drafts = Map<Agreement, Draft>()
  for row in rows {
    {
      outline = directory.outline(row)
      key = Agreement { ..outline, name: unicode.name_key(outline.name) }
      drafts.get_or_insert(key, Draft { agreement: outline }).add_break(row)
    } catch fault {
      by_row[row.number] = fault
    }
  }

  drafts.values()
}

fn Draft.add_break(edit self, row: Row) {
  @rows.push(row.number)
  quantity: Quantity = row.value(:quantity, cells.quantity) else 1
  first = @first_rows.get_or_insert(quantity, row.number)
  if first != row.number { fail Fault.repeated(:quantity, first) }

  amount: Price? = match @agreement.kind {
    :discount => row.value(:amount, cells.percent)
    :net | :promise => row.value(:amount, cells.dollars)
  }

  @agreement.tiers.push(Tier { quantity, amount: amount else fail Fault.blank(:amount) })
  @agreement.tiers.sort_by(tier => tier.quantity)
}

fn Draft.is_whole(self) -> Bool { @agreement.tiers.size == @rows.size }

// Whether it has this one's name and terms. A bad row is taken to match, or the good rows beside it
// would be blamed for clashing with their own agreement.
fn Draft.could_be(self, one: Agreement) -> Bool {
  @agreement.kind == one.kind
    and @agreement.buyers == one.buyers
    and @agreement.goods == one.goods
    and @agreement.period == one.period
    and @rows.size >= one.tiers.size
    and @agreement.tiers.all(tier => one.tiers.has(tier))
    and edits.is_same_name(@agreement.name, one.name)
}

fn Draft.clash(self, saved: Agreements, new: [Draft]) -> Fault? {
  for id, one in saved.by_id {
    if @agreement.clashes_with(one) { return :clashes_in_book(id) }
  }

  other = try new.first_where(it => @agreement.clashes_with(it.agreement) and it.rows != @rows)
  :clashes_in_file(other.agreement.name, other.rows[0])
}

// All that an agreement can name.
data Directory {
  book: read Book,
  category_names: List<Text>,
  customers: Names,
  groups: Names,
  products: Names,
  categories: Names,
}

fn Directory.new(book: Book) -> Directory {
  Directory {
    book,
    category_names: book.categories(),
    customers: Names(:customer, book.customers.map(one => copy one.name)),
    groups: Names(:group, book.groups.map(one => copy one.name)),
    products: Names(:product, book.products.map(one => copy one.name)),
    categories: Names(:category, book.categories()),
  }
}

// A row's agreement, without any breaks.
fn Directory.outline(self, row: Row) -> Agreement {
  outline = Agreement {
    name: row.cells.get(:agreement) else fail Fault.blank(:agreement),
    kind: row.value(:kind, cells.kind) else fail Fault.blank(:kind),
    buyers: @buyers(row),
    goods: @goods(row),
    period: period_in(row),
    tiers: [],
  }

  with_a_break = Agreement { ..outline, tiers: [Tier { quantity: 1, amount: 0 }] }
  if with_a_break.flaw() is some(flaw) { fail Fault.flawed(flaw) }
  outline
}

fn Directory.buyers(self, row: Row) -> Buyers {
  match (row.cells.get(:customer), row.cells.get(:group)) {
    (none, none) => :everyone
    (some(name), none) => :customer(@book.customers[@customers.position(name)].id)
    (none, some(name)) => :group(@book.groups[@groups.position(name)].id)
    (some(_), some(_)) => fail Fault.both(:customer, :group)
  }
}

fn Directory.goods(self, row: Row) -> Goods {
  match (row.cells.get(:product), row.cells.get(:category)) {
    (none, none) => :everything
    (some(name), none) => :product(@book.products[@products.position(name)].id)
    (none, some(name)) => :category(@category_names[@categories.position(name)])
    (some(_), some(_)) => fail Fault.both(:product, :category)
  }
}

fn period_in(row: Row) -> Period {
  first = row.value(:first_day, cells.day) else fail Fault.blank(:first_day)
  last = row.value(:last_day, cells.day)
  if (last else first) < first { fail Fault.backward }
  Period { first, last }
}
