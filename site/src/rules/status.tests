import ./fixtures { day, everyone, register_of }

test "an item is overdue only after its last day, with three days' warning" {
  var book = register_of(everyone())
  id = book.receive("Dana Whitfield", "", :letter, day(1))
  expect [11, 12, 15, 16].map(number => status_of(book, id, day(number)))
    == [:held, :due_soon, :due_soon, :overdue]
}
