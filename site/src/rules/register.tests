import ./fixtures { dana, day, during, everyone, fernwood, leo, priya, register_of, sam }

// Items 0 to 3 are Priya's, Sam's, Fernwood's and nobody's. Leo collects for Priya on days 5 to 7.
fn morning_post() -> Register {
  var people = everyone()
  people[priya].collectors.push(during(5, 7, leo))
  var book = register_of(people)
  for label in ["Priya Nair", "Sam Okafor", "Fernwood Studio", "The Occupier"] {
    _ = book.receive(label, "", :letter, day(1))
  }

  book
}

expect morning_post().items.map(item => item.recipient) == [some(priya), sam, fernwood, none]

test "a pickup gathers one's own mail, the company's, and that of whoever named them" {
  book = morning_post()
  expect book.collectable(priya, day(5)) == [0, 2]
  expect book.collectable(leo, day(5)) == [0]
  expect book.collectable(leo, day(8)).is_empty()
  expect book.collectable(each(dana, fernwood), day(5)).is_empty()
}

test "one item that isn't theirs stops the whole handover" {
  var book = morning_post()
  expect book.hand_over([2, each(1, 3)], priya, day(5)) fails Refusal.not_theirs
  expect book == morning_post()
}

test "an item leaves only once" {
  var book = morning_post()
  book.hand_over([2], sam, day(5))
  book.record_refusal(0, priya, day(5))
  book.send_back([3], day(5))
  expect book.items.map(item => item.fate)
    == [:refused(day(5)), :waiting, :collected(sam, day(5)), :returned(day(5))]
  gone: ItemId = each(0, 2, 3)
  expect book.record_refusal(gone, priya, day(5)) fails Refusal.already_gone
  expect book.hand_over([gone], priya, day(5)) fails Refusal.already_gone
  expect book.send_back([gone], day(5)) fails Refusal.already_gone
  expect book.assign(gone, dana) fails Refusal.already_gone
}

test "the manager can assign an item to anyone but a visitor" {
  var book = morning_post()
  expect book.assign(3, leo) fails Refusal.unknown_contact
  book.assign(3, dana)
  expect book.collectable(dana, day(1)) == [3]
}

test "a correction changes only whose an item is" {
  var book = morning_post()
  id = book.receive("Priya Nair", "Inkwell", :parcel, day(2))
  recipient: ContactId? = each(some(dana), none)
  book.assign(id, recipient)
  expect book.items[id] == Item {
    label: "Priya Nair",
    sender: "Inkwell",
    kind: :parcel,
    received: day(2),
    recipient,
    was_chosen_by_hand: true,
  }
}

expect json.try_decode<Register>(json.encode(morning_post())) == morning_post()

// Fernwood and Priya both have their mail forwarded, and Priya moves on day 10. Item 4 is hers too.
fn outgoing_post() -> Register {
  var book = morning_post(), people: List<Contact> = everyone()
  people[fernwood].instructions = [during(1, 20, :forward)]
  people[fernwood].addresses = [during(1, none, "9 Mill Lane")]
  people[priya].addresses = [during(1, none, "1 Old Road"), during(10, none, "2 New Road")]
  for id, contact in people { book.update_contact(id, contact) }
  _ = book.receive("P Nair", "", :packet, day(2))
  book
}

test "each recipient gets one bundle of their own" {
  expect outgoing_post().bundles_due(day(9)) == [
    Bundle { recipient: priya, address: "1 Old Road", items: [0, 4] },
    Bundle { recipient: fernwood, address: "9 Mill Lane", items: [2] },
  ]
  expect outgoing_post().bundles_due(day(21)).is_empty()
}

test "a bundle can't be sent twice" {
  var book = outgoing_post()
  bundle = book.bundles_due(day(9))[0]
  expect book.send_bundle(bundle, day(9)) == 0
  expect book.send_bundle(bundle, day(9)) fails Refusal.already_gone
  expect book.bundles_due(day(9)).map(due => due.recipient) == [fernwood]
}

test "a bundle that was packed before a move, or with a colleague's mail in it, is refused" {
  var book = outgoing_post()
  bundle = book.bundles_due(day(9))[0]
  expect book.send_bundle(bundle, day(10)) fails Refusal.bundle_changed
  expect book.send_bundle(Bundle { ..bundle, items: [0, 1] }, day(9)) fails Refusal.bundle_changed
}

test "a bundle is refused once its instruction has ended, though its address is still good" {
  var book = outgoing_post()
  bundle = book.bundles_due(day(20))[0]
  expect book.send_bundle(bundle, day(21)) fails Refusal.bundle_changed
  expect book.send_bundle(bundle, day(20)) == 0
}

test "a bundle with a parcel that the plan doesn't forward is refused" {
  var book = outgoing_post()
  parcel = book.receive("Priya Nair", "", :parcel, day(2))
  bundle = book.bundles_due(day(9))[0]
  expect bundle.items == [0, 4]
  with_parcel = Bundle { ..bundle, items: [0, 4, parcel] }
  expect book.send_bundle(with_parcel, day(9)) fails Refusal.bundle_changed
}

test "a saved register with one item in two bundles can't be read" {
  var book = outgoing_post()
  for bundle in book.bundles_due(day(9)) { _ = book.send_bundle(bundle, day(9)) }
  saved = json.encode(book)
  expect json.try_decode<Register>(saved) == book
  expect json.try_decode<Register>(saved.replace(`"items":[2]`, `"items":[2,4]`)) is none
}

test "a bundle that lists one item twice isn't sent" {
  var book = outgoing_post()
  twice = Bundle { ..book.bundles_due(day(9))[0], items: [0, 4, 0] }
  expect book.send_bundle(twice, day(9)) fails Refusal.bundle_changed
}

// Whether a saved register can still be read after an edit. Its bundles have items 0 and 4, and
// item 2. Sam has collected item 1, and item 3 is still waiting.
fn is_readable_with(good: Text, bad: Text) -> Bool {
  var book = outgoing_post()
  for bundle in book.bundles_due(day(9)) { _ = book.send_bundle(bundle, day(9)) }
  book.hand_over([1], sam, day(9))
  saved = json.encode(book)
  expect saved.contains(good)
  json.try_decode<Register>(saved.replace(good, bad)) is not none
}

expect is_readable_with(`"items":[0,4]`, `"items":[4,0]`)

test "a saved register can't be read if a bundle lists one item twice" {
  expect not is_readable_with(`"items":[0,4]`, each(`"items":[0,4,0]`, `"items":[0,0]`))
}

test "a saved register can't be read if an item names a bundle that doesn't list it" {
  expect not is_readable_with(`"items":[0,4]`, `"items":[0]`)
}

test "a saved register can't be read if a bundle has an item that's not its recipient's" {
  expect not is_readable_with(`"bundle":{"recipient":1`, `"bundle":{"recipient":2`)
}

test "a saved register can't be read if an item was collected without being anyone's" {
  expect is_readable_with(`"recipient":2`, `"recipient":0`)
  expect not is_readable_with(`"recipient":2`, `"recipient":null`)
}

test "a saved register can't be read if an item was collected by a company" {
  expect not is_readable_with(`"collected":[2`, `"collected":[0`)
}

test "a saved register can't be read if an item was refused without being anyone's" {
  expect is_readable_with(`"fate":"waiting"`, `"fate":{"returned":"2027-03-09"}`)
  expect not is_readable_with(`"fate":"waiting"`, `"fate":{"refused":"2027-03-09"}`)
}
