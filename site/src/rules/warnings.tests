import ./contacts { Contact }
import ./fixtures { dana, day, during, everyone, priya, register_of, sam, tell }
import ./refusals { Refusal }
import ./register { Register }

// Item 0 is Dana's, and overdue from day 16. Item 1 is Priya's, and overdue from day 32. Item 2 is
// unsorted.
fn post() -> Register {
  var book = register_of(everyone())
  for label in ["Dana Whitfield", "Priya Nair", "The Occupier"] {
    _ = book.receive(label, "", :letter, day(1))
  }

  book
}

fn returnable(book: Register, number: Int) -> List<Size> {
  book.item_ids().filter(id => book.may_send_back(id, day(number)))
}

test "overdue mail may go back from the seventh day after its warning, and never without one" {
  var book = post()
  tell(edit book, priya, 2)  // That isn't a warning.
  tell(edit book, dana, 17)
  expect returnable(book, each(1, 16, 17, 23)) == [2]
  expect returnable(book, each(24, 4000)) == [0, 2]
}

test "one item that may not go back stops the whole return" {
  var book = post()
  expect book.send_back([2, 0], day(40)) fails Refusal.not_returnable
  expect book == post()
}

test "a warning to someone else doesn't count" {
  var book = post()
  tell(edit book, dana, 40)
  book.assign(0, sam)
  expect returnable(book, 50) == [2]
}

test "an instruction to return needs no warning, and nor does the end of the grace" {
  var book = post()
  book.update_contact(
    dana,
    each(
      Contact { ..everyone()[dana], instructions: [during(5, none, :send_back)] },
      Contact { ..everyone()[dana], last_day: day(-10) },
    ),
  )
  expect returnable(book, 4) == [2] and returnable(book, 5) == [0, 2]
}

test "a warning delays neither a pickup nor a bundle, and what's to be forwarded isn't returned" {
  var book = post()
  tell(edit book, priya, 32)
  expect book.collectable(priya, day(each(33, 39))) == [1]
  book.update_contact(priya, Contact {
    ..everyone()[priya],
    instructions: [during(33, none, :forward)],
    addresses: [during(1, none, "1 Old Road")],
  })

  expect book.bundles_due(day(33)).map(bundle => bundle.items) == [[1]]
  expect returnable(book, 39) == [2]
}

test "only an item's own recipient can refuse it" {
  var book = post()
  expect book.record_refusal(each(0, 2), priya, day(2)) fails Refusal.register_changed
  book.record_refusal(1, priya, day(2))
  expect book.items.map(item => item.fate) == [:waiting, :refused(day(2)), :waiting]
}

test "mail that's moved to the unsorted tray may go back unwarned" {
  var book = post()
  book.assign(0, none)
  expect returnable(book, 1) == [0, 2]
}
