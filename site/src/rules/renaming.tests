import ./backup
import ./catalog { Order }
import ./fixtures { Few, Sketch, ann, bob, book_with, cafes, deal, jam, saved, sketched, tea }
import ./increase { Increase }
import ./money { Rise }
import ./pricing { quote }
import ./withdrawal { edited_products, withdrawn }

fn on(category: Str) -> Goods { :category(category) }

test "a name is trimmed, can't be blank, and takes the spelling of another category" {
  book = book_with(saved([]))
  for (typed, to, is_merge) in [
    ("\u{a0}Hot drinks ", "Hot drinks", false),
    ("DRINKS", "DRINKS", false),
    (" Drinks", "Drinks", false),
    ("pANTRY ", "Pantry", true),
  ] {
    expect Plan(book, "Drinks", typed).rename == Rename { from: "Drinks", to, is_merge }
  }

  expect Plan(book, "Drinks", " \u{a0}\t") fails :unnamed
  expect Plan(book, "Leaves", "Tea") fails :gone
}

test "of two categories that differ only in case, the one that's typed exactly is meant" {
  book = book_with(saved([deal(:discount, [(1, 5)], goods: on("PANTRY"))]))
  expect Plan(book, "Drinks", "Pantry").rename.to == "Pantry"
  expect Plan(book, "Drinks", "PANTRY").rename.to == "PANTRY"
  expect Plan(book, "Pantry", "Pantry").after == book
  expect Plan(book, "PANTRY", "Pantry").rename.is_merge
}

test "a category that only an agreement names can be renamed, or merged into" {
  book = book_with(saved([deal(:discount, [(1, 5)], goods: on("Leaves"))]))
  plan = Plan(book, "Leaves", "Herbs")
  expect plan.after.categories() == ["Drinks", "Herbs", "Pantry"]
  expect (plan.moved_products(), plan.moved_agreements()) == (0, 1)
  expect Plan(book, "Drinks", "leaves").after.categories() == ["Leaves", "Pantry"]
}

test "a merge is refused if two discounts for the same buyers would share even one day" {
  early = deal(:discount, [(1, 5)], goods: on("Drinks"), last: 10)
  late = deal(:discount, [(50, 9)], goods: on("Pantry"), first: 10)
  book = book_with(saved([early, late]))
  expect Plan(book, "Drinks", "Pantry") fails Refusal.clash(AgreementId(1), AgreementId(2))
  expect Plan(book, "Pantry", "Drinks") fails Refusal.clash(AgreementId(2), AgreementId(1))

  for apart in [
    deal(:discount, [(50, 9)], goods: on("Pantry"), first: 11),
    Agreement { ..late, buyers: :group(cafes) },
  ] {
    expect Plan(book_with(saved([early, apart])), "Drinks", "Pantry").after.categories()
      == ["Pantry"]
  }
}

test "a plan is saved only to the book that it was made for" {
  var book = book_with(saved([]))
  plan = Plan(book, "Drinks", "Pantry")
  var changed = Book { ..book, margin_floor: 16 }
  expect plan.save(edit changed) fails BookChanged {}
  expect changed.products == [tea(), jam()]
  plan.save(edit book)
  expect book.products == [Product { ..tea(), category: "Pantry" }, jam()]
}

// The sketches' only category is Drinks, so the second list's discounts are put on Pantry.
fn two_category_book(sketches: [Sketch], on_pantry: [Sketch]) -> Book {
  var all = sketched(sketches)
  for sketch in on_pantry {
    one = Agreement { ..Sketch { ..sketch, kind: :discount }.agreement(), goods: on("Pantry") }
    if all.refusal(none, one) is none { all.save(none, one) }
  }

  book_with(all)
}

test "a rename is the same as replacing the name in a backup, and is refused if that won't read" (
  sketches: List<Sketch>,
  on_pantry: List<Sketch>,
) {
  book = two_category_book(sketches, on_pantry)
  to = each("Teas", "DRINKS", "Drinks", "Pantry")
  if backup.from_text(backup.to_text(book).replace(`"Drinks"`, "\"{to}\"")) is some(replaced) {
    expect Plan(book, "Drinks", to).after == replaced
  } else {
    expect to == "Pantry"
    expect Plan(book, "Drinks", to) fails :clash(_, _)
  }
}

test "a category's new name changes no price" (
  sketches: List<Sketch>,
  on_pantry: List<Sketch>,
  more: Few,
  day: Few,
) {
  book = two_category_book(sketches, on_pantry)
  after = Plan(book, "Drinks", "Teas").after
  for customer in [ann, bob] {
    for at, product in book.products {
      order = Order { customer, product, quantity: more + 1, day }
      expect quote(after.agreements, Order { ..order, product: after.products[at] })
        == quote(book.agreements, order)
    }
  }
}

test "an increase is withdrawn in full after a rename, which stays" (
  sketches: List<Sketch>,
  start: Few,
) {
  book = book_with(sketched(sketches))
  plan = Increase {
    start: start + 1,
    products: Set.of([tea().id, jam().id]),
    rise: Rise { rate: 5 },
    cost_rate: 2,
    raises_net_prices: true,
  }

  to = each("Teas", "Pantry")
  renamed = Plan(book.increased(plan, 0), "Drinks", to).after
  expect edited_products(renamed).is_empty()
  (back, expected) = (withdrawn(renamed, 0), Plan(book, "Drinks", to).after)
  expect back.products == expected.products and back.agreements.by_id == expected.agreements.by_id
}

test "a pick follows the renames that were made or undone since, and no others" {
  to_b = Rename { from: "A", to: "B", is_merge: false }
  to_c = Rename { from: "B", to: "C", is_merge: false }
  merge = Rename { from: "A", to: "D", is_merge: true }
  expect followed("A", [], [to_b, to_c]) == "C" and followed("D", [], [to_b, to_c]) == "D"
  expect followed("C", [to_b, to_c], []) == "A"
  expect followed("B", [to_b], [merge]) == "D"
  expect followed("D", [merge], []) == "D"

  // This is a new category with the old name.
  expect followed("A", [to_b], [to_b, to_c]) == "A"
}
