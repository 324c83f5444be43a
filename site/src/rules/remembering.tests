// Labels that are remembered for a recipient.
import json
import ./candidates { rank }
import ./contacts { Contact, ContactId }
import ./fixtures { dana, day, everyone, fernwood, leo, priya, register_of, sam }
import ./labels { Label }
import ./matching { automatic_match }
import ./refusals { Refusal }
import ./register { Register }

fn remember(edit book: Register, label: Str, recipient: ContactId) {
  id = book.receive(label, "", :letter, day(1))
  book.assign(id, recipient, remembers_label: true)
}

fn match_for(book: Register, label: Str) -> ContactId? {
  automatic_match(book.directory, Label.read(label, book.house_address))
}

test "a remembered label is picked, even if none of its words is a name" {
  var book = register_of(everyone())
  label = each("Jo Bloggs, Fernwood Studio", "The Co", "7")
  expect match_for(book, label) is none
  remember(edit book, label, fernwood)
  expect match_for(book, label.upper_ascii()) == fernwood
}

test "a remembered label doesn't beat someone whom it fits as well, or nearly" {
  var book = register_of(everyone())
  label = each("Priya Nair", "P Nair", "Fernwood", "Priya Niar")
  remember(edit book, label, dana)
  expect match_for(book, label) is none
  expect rank(book.directory, Label.read(label, ""))[0].id == dana
}

test "a remembered label doesn't settle a tie between namesakes, even one who comes later" {
  var book = register_of(everyone())
  remember(edit book, "Dana Whitfield", dana)
  expect match_for(book, "Dana Whitfield") == dana
  _ = book.add_contact(everyone()[dana])
  expect match_for(book, "Dana Whitfield") is none
}

test "a label stays theirs when they're renamed, or the building's address changes" {
  var book = register_of(everyone())
  remember(edit book, "The Baker, 12 Canal Street", sam)
  book.update_contact(sam, Contact { ..everyone()[sam], name: "Kit Birch" })
  book.set_house_address("12 Canal Street")
  expect match_for(book, "The Baker, 12 Canal Street") == sam
  expect match_for(book, "The Baker") is none
}

test "a choice isn't saved if its label can't be remembered" {
  var book = register_of(everyone())
  for label in ["???", "The Occupier"] { _ = book.receive(label, "", :letter, day(1)) }
  before = copy book
  expect book.assign(0, dana, remembers_label: true) fails Refusal.not_remembered
  expect book.assign(1, none, remembers_label: true) fails Refusal.not_remembered
  expect book.assign(1, leo, remembers_label: true) fails Refusal.unknown_contact
  expect book == before
}

test "a saved register can't be read if a label is blank, or isn't a recipient's" {
  var book = register_of(everyone())
  remember(edit book, "Pixel", dana)
  _ = book.receive("Pixel", "", :letter, day(1))
  saved = json.encode(book)
  expect json.try_decode<Register>(saved) == book
  (good, bad) = each(
    (`"Pixel","recipient":3`, `"Pixel","recipient":4`),
    (`"Pixel","recipient":3`, `"Pixel","recipient":99`),
    (`"pixel":`, `"":`),
    (`"remembered_for":3`, `"remembered_for":99`),
  )
  expect saved.contains(good) and json.try_decode<Register>(saved.replace(good, bad)) is none
}

// `group` is the same for two spellings of one label. None of them fits anyone's name.
table Spelling | text: Str           | group: Size {
  plain        | "Pixel Orchard"     | 0
  loud         | "PIXEL,  ÓRCHARD."  | 0
  reversed     | "Orchard Pixel"     | 1
  longer       | "Pixel Orchard Ltd" | 2
  shorter      | "Pixel"             | 3
}

type Owner = Int where 0 <= it <= 3
type Step = log(Spelling) | choose(Spelling, Owner, is_ticked: Bool) | remove(Spelling, Owner)

test "labels are matched as a plain list of their owners says" (steps: List<Step>) {
  var book = register_of(everyone()), owners: List<ContactId?> = List.filled(4, none)
  for step in steps {
    earlier = copy book.items
    match step {
      :log(spelling) => {
        id = book.receive(spelling.text, "", :letter, day(1))
        expect book.items[id].recipient == owners[spelling.group]
      }
      :choose(spelling, owner, is_ticked) => {
        id = book.receive(spelling.text, "", :letter, day(1))
        book.assign(id, owner, remembers_label: is_ticked)
        if is_ticked { owners[spelling.group] = owner }
      }
      :remove(spelling, owner) => {
        key = Label.read(spelling.text, "").key
        if owners[spelling.group] == owner {
          book.forget_label(key, owner)
          owners[spelling.group] = none
        } else {
          expect book.forget_label(key, owner) fails Refusal.register_changed
        }
      }
    }

    expect book.items[..earlier.size] == earlier
    expect book.directory.labels.size == owners.count(owner => owner is not none)
    for spelling in Spelling.all {
      expect match_for(book, spelling.text) == owners[spelling.group]
    }

    expect match_for(book, "Priya Nair") == priya
  }
}

const label_lines: List<Text> = [
  "", "Kit Birch", "Kit", "Birch Ltd", "Fernwood Studio", "Dr Bike", "Dr", "Private", "Flat 2",
]

// Nothing's remembered in `plain`, so its ranking has the scores that the rules go by.
test "a remembered label is picked unless its own ranking, or a title, leaves a doubt" {
  set_time_limit(2m)
  kit = Contact { name: "Kit Birch", role: :staff(fernwood) }
  business = Contact { ..everyone()[fernwood], aliases: [] }
  others = [kit, Contact { ..business, name: "Dr Bike" }]
    + each(List<Contact>(), [kit], [Contact { ..business, name: "Birch Ltd" }])
  plain = register_of(everyone() + others)
  (first, second) = (each(label_lines[1..]), each(label_lines))
  label = "{first}, {second}, Box 9"
  ranked = rank(plain.directory, Label.read(label, ""))
  is_tied = ranked.size > 1 and ranked[0].score == ranked[1].score
  for owner, contact in plain.directory.contacts {
    if owner == leo { continue }
    theirs = ranked.first_where(found => found.id == owner)?.score else 0
    is_close = ranked.any(found => found.id != owner and (found.is_exact or found.score > 80))
    has_person =
      ranked.any(found => plain.directory.contacts[found.id].is_person() and found.score >= theirs)
    has_mark =
      [first, second].any(line => line is "Dr" | "Private" | "Dr Bike" and line != contact.name)
    asks = is_tied or is_close or (not contact.is_person() and (has_person or has_mark))
    var book = copy plain
    remember(edit book, label, owner)
    expect match_for(book, label) == if asks { none } else { some(owner) }
  }
}

test "a label with a title or a mark of privacy can be picked for a person, but not for a company" {
  var book = register_of(everyone())
  for label in ["Private, Fernwood Studio", "Ms Bloggs"] {
    remember(edit book, label, fernwood)
    expect match_for(book, label) is none
  }

  remember(edit book, "Ms Bloggs", priya)
  expect match_for(book, "Ms Bloggs") == priya
}
