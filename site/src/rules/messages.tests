import json
import ./contacts { Contact }
import ./fixtures { dana, day, during, everyone, fernwood, leo, priya, register_of, sam, tell }
import ./refusals { Refusal }
import ./register { Register }

// Dana's letter is held until day 15, and is overdue from day 16.
fn danas_letter() -> Register {
  var book = register_of(everyone())
  _ = book.receive("Dana Whitfield", "HMRC", :letter, day(1))
  book
}

fn news(book: Register, owner: ContactId, number: Int) -> List<News> {
  message = book.message_for(owner, day(number)) else return []
  message.lines.map(line => line.news)
}

test "an item is new mail until they're told, and gets one warning once it's overdue" {
  var book = danas_letter()
  expect news(book, dana, 15) == [:new_mail(day(15))]
  if each(true, false) {
    tell(edit book, dana, 2)
    expect news(book, dana, 15) == []
  }

  expect news(book, dana, 16) == [:final_warning(day(23))]
  tell(edit book, dana, 16)
  expect news(book, dana, each(16, 23, 400)) == []
}

test "a warning gives the day after the grace, if that's sooner than a week" {
  (last_day, first) = each((2, 17), (7, 22), (8, 23), (9, 23))
  var book = danas_letter()
  book.update_contact(dana, Contact { ..everyone()[dana], last_day: day(last_day) })
  expect news(book, dana, 16) == [:final_warning(day(first))]
}

test "a hold calls for a fresh warning only if it reaches the warning's day" {
  (last, expected) = each((19, List<News>()), (20, [:final_warning(day(28))]))
  var book = danas_letter()
  tell(edit book, dana, 20)
  book.update_contact(dana, Contact { ..everyone()[dana], instructions: [during(2, last, :hold)] })
  expect news(book, dana, 21) == expected
}

test "an earlier warning counts again for its recipient, unless someone else was warned since" {
  (number, expected) = each((16, List<News>()), (32, [:final_warning(day(40))]))
  var book = danas_letter()
  tell(edit book, dana, 16)
  book.assign(0, sam)
  tell(edit book, sam, number)  // It's held for him until day 31.
  book.assign(0, dana)
  expect news(book, dana, 33) == expected
}

test "a message lists mail by the day that it came, and then by its number" {
  var book = register_of(everyone())
  for number in [9, 1, 9, 5] { _ = book.receive("Dana Whitfield", "", :letter, day(number)) }
  expect book.message_for(dana, day(16))?.lines.map(line => line.id) == [1, 3, 0, 2]
}

test "a company, its staff and their collectors hear only of their own mail, at their own address" {
  var people = everyone()
  people[fernwood].email = "post@fernwood.example"
  people[dana].email = "dana@example.com"
  people[priya].collectors = [during(1, none, dana), during(1, none, leo)]
  var book = register_of(people)
  for label in ["Priya Nair, Fernwood Studio", "Fernwood Studio", "The Occupier"] {
    _ = book.receive(label, "", :letter, day(1))
  }

  messages = book.to_be_told(day(1)).filter_map(owner => book.message_for(owner, day(1)))
  expect messages.map(message => message.recipient) == [fernwood, priya]
  expect messages.map(message => message.email) == [people[fernwood].email, none]
  expect messages.map(message => message.lines.map(line => line.id)) == [[1], [0]]
}

test "a message can't be marked twice, on a later day, or without an item that has come since" {
  var book = danas_letter()
  message = book.message_for(dana, day(16)) else panic("she has no message")
  expect book.mark_sent(message, day(17)) fails Refusal.register_changed
  if each(true, false) {
    book.mark_sent(message, day(16))
  } else {
    _ = book.receive("Moth & Lamp", "", :parcel, day(16))
  }

  expect book.mark_sent(message, day(16)) fails Refusal.register_changed
}

test "a saved register can't be read if a message went to nobody that it knows" {
  var book = danas_letter()
  tell(edit book, dana, 2)
  saved = json.encode(book)
  expect json.try_decode<Register>(saved) == book
  damaged = saved.replace(`"recipient":3,"name"`, `"recipient":9,"name"`)
  expect json.try_decode<Register>(damaged) is none
}

test "a warning's date doesn't allow for an instruction to return that has yet to begin" {
  var book = danas_letter()
  book.update_contact(dana, Contact {
    ..everyone()[dana],
    instructions: [during(18, none, :send_back)],
  })

  expect news(book, dana, 16) == [:final_warning(day(23))]
  tell(edit book, dana, 16)
  expect not book.may_send_back(0, day(17)) and book.may_send_back(0, day(18))
}
