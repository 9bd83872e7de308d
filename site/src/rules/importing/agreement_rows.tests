import time { Date }
import ../agreement { AgreementId }
import ../fixtures { Sketch, book_with, cafes, deal, saved, sketched }
import ./files { counts, faults_in, planned }

test "rows that differ only in quantity and amount are one agreement, however they're written" {
  it = planned(book_with(saved([])), :agreements, [
    "Terms,Discount,,cafés,,drinks,1970-01-02,,10,7.5",
    "Other,Discount,,,,,1970-01-02,,,1",
    "TERMS,discount,,Cafés,,Drinks,1/2/1970,,,4%",
  ])
  terms = deal(
    :discount,
    [(1, 4), (10, 7.50)],
    buyers: :group(cafes),
    goods: :category("Drinks"),
    first: 1,
  )
  other = deal(:discount, [(1, 1)], goods: :everything, first: 1)
  expect counts(it) == (2, 0, 0)
  expect it.shown.agreements
    == [Agreement { ..terms, name: "Terms" }, Agreement { ..other, name: "Other" }]
}

test "what the editor would refuse is an error, and so is a name that the book lacks" {
  cases: List<(Text, Fault)> = [
    (",Discount,,,,,1/1/2027,,,5", :blank(:agreement)),
    ("A,,,,,,1/1/2027,,,5", :blank(:kind)),
    ("A,Discount,Ann,Cafés,,,1/1/2027,,,5", :both(:customer, :group)),
    ("A,Discount,,,Tea,Drinks,1/1/2027,,,5", :both(:product, :category)),
    ("A,Discount,Cafés,,,,1/1/2027,,,5", :unknown(:customer, "Cafés")),
    ("A,Discount,,Ann,,,1/1/2027,,,5", :unknown(:group, "Ann")),
    ("A,Discount,,,Drinks,,1/1/2027,,,5", :unknown(:product, "Drinks")),
    ("A,Discount,,,,Tea,1/1/2027,,,5", :unknown(:category, "Tea")),
    ("A,Discount,,,,,,,,5", :blank(:first_day)),
    ("A,Discount,,,,,1/2/2027,1/1/2027,,5", :backward),
    ("A,Discount,,,,,1/1/2027,soon,,5", :misread(:last_day, "soon", :not_day)),
    ("A,Discount,,,,,1/1/2027,,0,5", :misread(:quantity, "0", :not_quantity)),
    ("A,Discount,,,,,1/1/2027,,,", :blank(:amount)),
    ("A,Discount,,,,,1/1/2027,,,101", :misread(:amount, "101", :not_percent)),
    ("A,Net price,,,Tea,,1/1/2027,,,5%", :misread(:amount, "5%", :not_money)),
    ("A,Net price,,,,Drinks,1/1/2027,,,5", :flawed(:no_product)),
    ("A,Promise,,,Tea,,1/1/2027,,,5", :flawed(:no_last_day)),
  ]
  for (line, fault) in cases {
    it = planned(book_with(saved([])), :agreements, [line])
    expect faults_in(it) == [(2, fault)] and counts(it) == (0, 0, 0)
  }
}

test "every row of a clash is bad, even where the other is bad for another reason" {
  it = planned(book_with(saved([deal(:net, [(1, 9)], last: 0)])), :agreements, [
    "A,Discount,,,Tea,,1/1/1970,1/5/1970,1,x",
    "A,Discount,,,Tea,,1/1/1970,1/5/1970,5,2",
    "B,Net price,,,Tea,,1/5/1970,,1,8",
    "B,Net price,,,Tea,,1/5/1970,,5,7",
    "C,Promise,,,Tea,,1/1/1970,1/9/1970,1,8",
    "C,Promise,,,Tea,,1/1/1970,1/9/1970,,8",
  ])
  expect faults_in(it) == [
    (2, :misread(:amount, "x", :not_percent)),
    (3, :clashes_in_book(AgreementId(1))),
    (4, :clashes_in_file("A", 2)),
    (5, :clashes_in_file("A", 2)),
    (7, :repeated(:quantity, 6)),
  ]
}

test "an imported agreement that the book has is unchanged whoever ended it, and is never edited" {
  ended = Agreement { ..deal(:net, [(5, 8), (1, 9)], last: 4), is_ended_by_increase: true }
  book = book_with(saved([ended]))
  same = "NET PRICE,Net price,,,Tea,,1/1/1970,1/5/1970"
  it = planned(book, :agreements, ["{same},1,9", "{same},5,8"])
  expect counts(it) == (0, 0, 1) and it.after == book
  expect not planned(book_with(saved([])), :agreements, [
    "{same},1,9",
  ]).shown.agreements[0].is_ended_by_increase

  clash = Fault.clashes_in_book(AgreementId(1))
  expect faults_in(planned(book, :agreements, ["{same},1,9"])) == [(2, clash)]
  expect faults_in(planned(book, :agreements, ["{same},1,9", "{same},5,7"]))
    == [(2, clash), (3, clash)]
  expect faults_in(planned(book, :agreements, ["A {same},1,9", "A {same},5,8"]))
    == [(2, clash), (3, clash)]
  expect faults_in(planned(book, :agreements, ["{same},1,9", "{same},5,"]))
    == [(3, :blank(:amount))]
}

fn lines_for(one: Agreement) -> List<Text> {
  buyers = match one.buyers {
    :everyone => ","
    :group(_) => ",Cafés"
    :customer(id) => if id == fixtures.ann.id { "Ann," } else { "Bob," }
  }

  goods = match one.goods {
    :everything => ","
    :category(_) => ",Drinks"
    :product(id) => if id == fixtures.tea().id { "Tea," } else { "Jam," }
  }

  first = Date.from_day_number(one.period.first)
  last = one.period.last.map(day => "{Date.from_day_number(day)}") else ""
  one.tiers.map(
    it => "{one.name},{one.kind.label},{buyers},{goods},{first},{last},{it.quantity},{it.amount}"
  )
}

test "a file is taken exactly when saving each of its agreements would be, and only once" (
  known: [Sketch; 3],
  sketches: [Sketch; 3],
) {
  var book = book_with(sketched(known))
  var by_hand = copy book.agreements, file = List<Text>(), is_refused = false
  for at, sketch in sketches {
    var one = Agreement { ..sketch.agreement(), name: "Deal {at}", is_ended_by_increase: false }
    one.tiers[1].quantity += 7
    file.append(lines_for(one))
    if by_hand.refusal(none, one) is none { by_hand.save(none, one) } else { is_refused = true }
  }

  it = planned(book, :agreements, file)
  expect it.bad_rows.is_empty() == not is_refused
  if is_refused { return }
  it.save(edit book)
  expect book.agreements == by_hand
  again = planned(book, :agreements, file)
  expect counts(again) == (0, 0, 3) and again.after == book
}
