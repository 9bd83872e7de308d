import ./fixtures { ann, bob, book_with, cafes, deal, saved, tea }

test "a name can't be blank or another's, but can stay as it is" {
  var book = book_with(saved([]))
  expect save_customer(edit book, none, " ", none) fails :unnamed
  expect save_customer(edit book, bob.id, "ANN ", none) fails :name_taken
  save_customer(edit book, bob.id, "Bob", cafes)
  expect book.customers == [ann, Customer { ..bob, group: cafes }]
}

test "deleting a group keeps its customers, and takes only its own agreements" {
  var book = book_with(saved([deal(:net, [(1, 9)], buyers: :group(cafes)), deal(:net, [(1, 8)])]))
  delete_group(edit book, cafes)
  expect book.customers == [Customer { ..ann, group: none }, bob]
  expect book.agreements.by_id.values() == [deal(:net, [(1, 8)])]
  expect save_group(edit book, cafes, "Cafés") fails :deleted
  expect save_customer(edit book, ann.id, "Ann", cafes) fails :deleted
}

test "a new list price leaves earlier days alone, and a category keeps its agreements' spelling" {
  var book = book_with(saved([deal(:discount, [(1, 5)], goods: :category("Leaves"))]))
  save_product(edit book, tea().id, ProductEntry {
    name: "Tea",
    category: " leaves",
    list: 12,
    cost: 7,
    from: 5,
  })

  product = book.products[0]
  expect product.list.on(4) == 10 and product.list.on(5) == 12 and product.cost == tea().cost
  expect product.category == "Leaves"
}
