import ./fixtures { dana, day, directory_of, during, everyone, fernwood, leo, priya, sam }

fn collectors_of(people: [Contact], addressee: ContactId, number: Int) -> List<ContactId> {
  known = directory_of(people)
  known.ids().filter(id => known.may_collect(id, addressee, day(number)))
}

test "colleagues share the company's mail, but not each other's" {
  expect collectors_of(everyone(), fernwood, 1) == [priya, sam]
  expect collectors_of(everyone(), priya, 1) == [priya]
  expect collectors_of(everyone(), dana, 1) == [dana]
}

test "a collector may come only on the days that they were named for" {
  var people = everyone()
  people[priya].collectors.push(during(5, 7, leo))
  expect collectors_of(people, priya, each(4, 8)) == [priya]
  expect collectors_of(people, priya, each(5, 7)) == [priya, leo]
}

test "being named isn't passed on, up or down" {
  var people = everyone()
  people[fernwood].collectors.push(during(1, none, leo))
  people[priya].collectors.push(during(1, none, dana))
  people[dana].collectors.push(during(1, none, sam))
  expect collectors_of(people, priya, 1) == [priya, dana]
  expect collectors_of(people, fernwood, 1) == [priya, sam, leo]
}

test "someone who has left keeps their own mail, and loses the company's" {
  var people = everyone()
  people[sam].last_day = day(5)
  expect collectors_of(people, fernwood, 5) == [priya, sam]
  expect collectors_of(people, fernwood, 6) == [priya]
  expect collectors_of(people, sam, 6) == [sam]
}

test "a company that has moved out can still send its staff for its mail" {
  var people = everyone()
  people[fernwood].last_day = day(5)
  expect collectors_of(people, fernwood, 6) == [priya, sam]
}

test "staff leave when they do or when their company does, whichever is first" {
  var people = everyone()
  people[fernwood].last_day = day(10)
  people[sam].last_day = day(5)
  people[priya].last_day = each(none, some(day(20)))
  known = directory_of(people)
  expect [sam, priya, dana].map(id => known.last_day(id)) == [some(day(5)), day(10), none]
}

test "links and roles that make no sense are refused" {
  var known = directory_of(everyone())
  expect known.add(Contact { name: "Al", role: :staff(dana) }) fails Refusal.unknown_contact
  expect known.update(priya, everyone()[fernwood]) fails Refusal.role_changed
  named_company = Contact { ..everyone()[dana], collectors: [during(1, none, fernwood)] }
  expect known.update(dana, named_company) fails Refusal.unknown_contact
}

fn names_after(id: ContactId, renames: [Text]) -> List<Text> {
  var known = directory_of(everyone())
  for name in renames { known.update(id, Contact { ..known.contacts[id], name }) }
  known.contacts[id].aliases.map(alias => alias.name)
}

test "an old name is kept once, whatever its case and accents" {
  expect names_after(priya, ["PRÍYA NAIR", "Pri\u{301}ya Nair"]) == ["Priya Raman"]
  expect names_after(priya, ["priya ramán", "Priya Nair", "Priya Ash"])
    == ["Priya Raman", "Priya Nair"]
  expect names_after(leo, ["Leo March"]) == []
}

test "an old name is kept even if it's also a trading name, which an initial doesn't match" {
  expect names_after(dana, ["Moth & Lamp", "Dana Ash"])
    == ["Moth & Lamp", "Dana Whitfield", "Moth & Lamp"]
}
