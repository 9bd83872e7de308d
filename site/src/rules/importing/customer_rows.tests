import ../backup
import ../fixtures { Few, book_with, cafes, saved }
import ./files { counts, faults_in, planned }

test "a blank group is none, and an unknown one is created once" {
  it = planned(book_with(saved([])), :customers, ["ANN,", "bob,", "Cy,Inns", "Di,INNS", "Ed,CAFÉS"])
  expect counts(it) == (3, 1, 1) and it.shown.groups.map(one => copy one.name) == ["Inns"]
  expect it.shown.changes()[0].name == "Ann"
    and it.shown.changes()[0].shifts == [:group(cafes, none)]
  inns = it.shown.groups[0].id
  expect it.after.customers.map(one => one.group) == [none, none, inns, inns, cafes]
}

test "a customer needs a name, and can't be given twice, even alike" {
  it = planned(book_with(saved([])), :customers, ["Bob,", ",Inns", "bob ,"])
  expect faults_in(it) == [(3, :blank(:customer)), (4, :repeated(:customer, 2))]
  expect it.changes_nothing() and it.shown.groups.is_empty()
}

const customer_names: List<Text> = ["Ann", "Bob", "Cy", "Di", "Ed", "Flo", "Cafés"]
const group_names: List<Text> = ["", "Cafés", "Inns", "Ann"]

test "a customers file puts everyone in their row's group, and changes nothing the second time" (
  lines: List<(Few, Few)>,
) {
  wanted =
    Map.of(lines, ((name, group)) => (copy customer_names[name], copy group_names[group % 4]))
  file = wanted.map((name, group) => "{name},{group}")
  var book = book_with(saved([]))
  planned(book, :customers, file).save(edit book)
  for name, group in wanted {
    one = book.customers.first_where(it => it.name == name) else panic("{name} is missing")
    expect (book.groups.first_where(it => one.group == it.id)?.name else "") == group
  }

  expect backup.from_text(backup.to_text(book)) == book
  again = planned(book, :customers, file)
  expect counts(again) == (0, 0, file.size) and again.after == book
}
