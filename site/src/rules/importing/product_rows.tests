import ../fixtures { Few, book_with, saved }
import ../money { Usd }
import ./files { counts, faults_in, planned }

test "a blank cell changes nothing, and the book keeps its spellings" {
  it = planned(book_with(saved([])), :products, ["TEA,pantry,,8", "jam,,4,", "Rum,drinks,30,20"])
  expect counts(it) == (1, 1, 1) and it.shown.categories.is_empty()
  expect it.shown.changes()[0].shifts == [:category("Drinks", "Pantry"), :cost(7, 8)]
  expect it.after.products.map(one => "{one.name} {one.category} {one.cost.on(2)} {one.cost.on(3)}")
    == ["Tea Pantry 7.00 8.00", "Jam Pantry 2.00 2.00", "Rum Drinks 20.00 20.00"]
}

test "a new category is listed once, as it's first spelled" {
  it = planned(Book {}, :products, ["Rye,Dry goods,3,2", "Oats,DRY GOODS,3,2"])
  expect it.shown.categories == ["Dry goods"]
}

test "every bad row is found, even one that repeats a bad one, and any blocks the file" {
  var book = book_with(saved([]))
  it = planned(book, :products, [
    "Rye,Dry,3,", "rye,Dry,3,2", ",Dry,3,2", "Tea,,5%,", "Jam,,5,", "a,b,1,2,3",
  ])
  expect faults_in(it) == [
    (2, :new_product_lacks(:cost)),
    (3, :repeated(:product, 2)),
    (4, :blank(:product)),
    (5, :misread(:list, "5%", :not_money)),
    (7, :too_wide),
  ]
  expect it.save(edit book) fails :bad_rows
  expect book == book_with(saved([]))
}

test "a name that two of the book's products share isn't guessed at" {
  var book = book_with(saved([]))
  book.products[1].name = "TEA"
  expect faults_in(planned(book, :products, ["tea,,5,"])) == [(2, :ambiguous(:product, "tea"))]
}

data Line { name: Few, category: Few?, list: Few?, cost: Few? }

const product_names: List<Text> = ["Tea", "Jam", "Rye", "Oats", "Rum", "Figs", "Salt"]
const category_names: List<Text> = ["Drinks", "Pantry", "Dry"]

fn amount(few: Few?) -> Price? { Price(Usd.units((try few) * 100)) }

fn Line.category_name(self) -> Text? { category_names[(try @category) % 3] }

fn Line.text(self) -> Text {
  (list, cost) = (amount(@list)?.text() else "", amount(@cost)?.text() else "")
  "{product_names[@name]},{@category_name() else ""},{list},{cost}"
}

// What the product editor saves, if it has enough to.
fn Line.typed(self, known: Product?, start: Day) -> ProductEntry? {
  ProductEntry {
    name: product_names[@name],
    category: try (@category_name() else known?.category),
    list: try (amount(@list) else known?.list.on(start)),
    cost: try (amount(@cost) else known?.cost.on(start)),
    from: start,
  }
}

test "a file does what typing its rows would, and nothing the second time" (
  plans: List<(Few, Few)>,
  lines: List<Line>,
  start: Few,
) {
  var book = book_with(saved([]))
  for (day, dollars) in plans {
    book.products[0].list.set(day, Usd.units(dollars * 100))
    book.products[1].cost.set(day, Usd.units(dollars * 100))
  }

  var by_hand = copy book, file = List<Text>()
  for _, line in Map.of(lines, line => (line.name, line)) {
    known: Product? = book.products.first_where(one => one.name == product_names[line.name])
    edits.save_product(edit by_hand, known?.id, line.typed(known, start) else continue)
    file.push(line.text())
  }

  planned(book, :products, file, start: start).save(edit book)
  expect book.products.size == by_hand.products.size and book.next_id == by_hand.next_id
  for at, typed in by_hand.products {
    one = book.products[at]
    expect (one.id, one.name, one.category) == (typed.id, typed.name, typed.category)
    expect one.list.agrees_with(typed.list) and one.cost.agrees_with(typed.cost)
  }

  again = planned(book, :products, file, start: start)
  expect counts(again) == (0, 0, file.size) and again.after == book
}
