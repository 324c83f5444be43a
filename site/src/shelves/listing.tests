import ../rules/fixtures { day, everyone, fernwood, register_of }

test "a member who has left has a shelf only while there's mail for them or their staff" {
  var people = everyone()
  people[fernwood].last_day = day(1)
  var book = register_of(people)
  expect shelves_of(book, day(2)).map(shelf => shelf.code) == ["A2"]
  _ = book.receive("Priya Nair", "", :letter, day(2))
  expect shelves_of(book, day(2)).map(shelf => shelf.code) == ["A1", "A2"]
}
