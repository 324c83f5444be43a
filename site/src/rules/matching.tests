import ./contacts { Alias, AliasKind, Contact, Membership }
import ./fixtures { dana, day, directory_of, everyone, fernwood, priya, sam }
import ./labels { name_words }

const membership = Membership { plan: :office, shelf: "B1" }

fn company(name: Str) -> Contact { Contact { name, role: :company(membership) } }
fn individual(name: Str) -> Contact { Contact { name, role: :individual(membership) } }

fn match_for(text: Str, others: [Contact] = [], house: Str = "12 Canal Street") -> ContactId? {
  automatic_match(directory_of(everyone() + others), Label.read(text, house))
}

fn scores(text: Str, others: [Contact] = []) -> List<Text> {
  known = directory_of(everyone() + others)
  rank(known, Label.read(text, "")).map(found => "{known.contacts[found.id].name} {found.score}")
}

expect match_for(each("Priya Nair", "Ms P. Nair", "NAIR, Priya", "Priya Raman")) == priya
expect match_for(each("Priya Nair c/o Fernwood", "Priya Nair, 12 Canal Street")) == priya
expect match_for(each("Sam Okafor", "Sam", "Fernwood Studio, attn Sam")) == sam
expect match_for(each("Fernwood Studio", "Okafor and Nair LLP")) == fernwood
expect match_for(each("Moth and Lamp", "Dana Whitfield t/a Moth & Lamp")) == dana
expect match_for(each("Samuel Okafor (Sam)", "Sam Okafor, Fernwood")) == sam
expect match_for("Fernwood Studio, Okafor & Nair") == fernwood

test "a guess, a part of a name, or a label for two people waits for a person to choose" {
  expect match_for(each("Priya Niar", "Pri Nair", "Priya", "Fernwood", "", "Ltd")) is none
  expect match_for("Priya Nair and Dana Whitfield") is none
}

test "mail that may be somebody's own never goes to their company automatically" {
  expect match_for(each("Jo Bloggs, Fernwood Studio", "Private, Fernwood Studio")) is none
}

test "an addressee isn't lost because the building's address has the same words" {
  george = Contact { name: "George Hill", role: :staff(fernwood) }
  house = "George House, 5 Hill Street, Leeds"
  expect match_for("George Hill, Fernwood Studio", others: [george], house: house)
    == everyone().size
  expect match_for("George, Fernwood Studio", others: [george], house: house) is none
  expect match_for("Dr Park, Fernwood Studio", house: "12 Park Dr, Austin") is none
}

test "a member who is named after the building gets their mail" {
  house = "The Foundry, 12 Canal Street"
  label = each("The Foundry", "The Foundry, The Foundry, 12 Canal Street")
  expect match_for(label, others: [company("The Foundry")], house: house) == everyone().size
}

test "a stranger's name isn't taken for a short form of the company's" {
  expect match_for(each("Fern, Fernwood Studio", "Sam Fern")) is none
}

test "a nickname and a word of the employer's name don't make a stranger's name theirs" {
  expect match_for("Sam Nair") is none
}

test "a founder's own mail doesn't go to the company that's named after them" {
  name = each("Jane Smith Design", "Jane Smith Ltd")
  expect match_for("Jane Smith, {name}", others: [company(name)]) is none
  expect match_for("Jane Smith, {name}", others: [company(name), individual("Jane Smith")]) is none
}

test "the ranking says how much of the label each one accounts for" {
  expect scores("Sam, Fernwood Studio") == ["Samuel Okafor 100", "Fernwood Studio Ltd 66"]
  expect scores("Priya Niar") == ["Priya Nair 85", "Fernwood Studio Ltd 35"]
  expect scores("Fernwood Studio") == ["Fernwood Studio Ltd 100"]
  expect scores("Leo Marsh").is_empty()
}

test "a middle name doesn't break a tie, but an employer does" {
  others = [individual("Pavan Kumar Nair")]
  expect scores("P Nair", others: others)[..2] == ["Priya Nair 75", "Pavan Kumar Nair 75"]
  expect match_for("P Nair", others: others) is none
  expect match_for("P Nair, Fernwood Studio", others: others) == priya
}

test "a name that's all of one member's and part of another's is a tie" {
  expect match_for("Acme", others: [company("Acme"), company("Acme Labs")]) is none
}

test "an initial fits its owner as well as it fits a name that's written with it" {
  expect match_for("P Nair", others: [company("P Nair Ltd")]) is none
  expect match_for("J Smith", others: [individual("J. Smith"), individual("John Smith")]) is none
}

test "an initial may as well be one member's surname as another's given name" {
  expect match_for("Thomas J", others: [individual("James Thomas"), individual("Thomas Jones")])
    is none
}

test "a name that's one slip from another member's isn't automatic" {
  expect match_for("Jon Smith", others: [individual("Jon Smith"), individual("John Smith")]) is none
}

test "a lead of 20 points is enough, and one of 19 isn't" {
  name = "Oak Elm Ash Yew Fir"
  clear = [company(name), company("Oak Elm Ash Yew")]
  expect scores(name, others: clear) == ["{name} 100", "Oak Elm Ash Yew 80"]
  expect match_for(name, others: clear) == everyone().size

  longer = "{name} Box"
  close = [company(longer), company("Oak Elm Ash Yews Firth Boxer")]
  expect scores(longer, others: close) == ["{longer} 100", "Oak Elm Ash Yews Firth Boxer 81"]
  expect match_for(longer, others: close) is none
}

type Word = ash | ashe | birch | a | ltd

test "a name that two members share is never assigned" (words: List<Word>, is_alias: Bool) {
  name = words.map(word => Text(word.name)).join(" ")
  twin = if is_alias {
    Contact { ..company("Zed"), aliases: [Alias { name, kind: :past }] }
  } else {
    individual(name)
  }

  expect match_for(name, others: [individual(name), twin]) is none
}

// Each way in which a contact can go by the name Kit Birch, both while they're here and long after.
fn kit_birches() -> List<Contact> {
  name = "Kit Birch"
  (past, trading) = (Alias { name, kind: :past }, Alias { name, kind: :trading })
  here = [
    company("{name} Ltd"),
    individual(name),
    individual("Kit Rowan Birch"),
    Contact { name, role: :staff(fernwood) },
    Contact { ..company("Zed"), aliases: [past] },
    Contact { ..company("Zed"), aliases: [trading] },
    Contact { ..individual("Kit Zed"), aliases: [past] },
    Contact { ..individual("Ann Zed"), aliases: [trading] },
    Contact {
      ..individual("Christopher Birch"),
      aliases: [Alias { name: "Kit", kind: :nickname }],
    },
  ]
  here + here.map(contact => Contact { ..contact, last_day: day(-999) })
}

test "no role, kind of name or leaving date breaks a tie" {
  label = each("Kit Birch", "BIRCH, Kit, 12 Canal Street")
  for first in kit_birches() {
    expect match_for(label, others: [first]) == everyone().size
    for second in kit_birches() { expect match_for(label, others: [first, second]) is none }
  }
}

test "a label that would be either member's if they were alone is neither's" {
  label = each("K Birch", "Birch, K", "Kit Birch", "K R Birch", "Mr K Birch", "Kit B")
  abridged = [
    company("K Birch Ltd"),
    individual("K. Birch"),
    individual("K. R. Birch"),
    individual("Birch Knight"),
    individual("Ben Kit"),
    Contact {
      ..individual("Karl Birch"),
      aliases: [Alias { name: "K Birchwood", kind: :trading }],
    },
  ]
  owners = (kit_birches() + abridged).filter(it => match_for(label, others: [it]) is not none)
  expect not owners.is_empty()
  for first in owners {
    for second in owners { expect match_for(label, others: [first, second]) is none }
  }
}

test "a label that's short for two members' names is neither's" {
  (given, surname) = each(("Kit", "Birch"), ("Birch", "Kit"))
  label = each("K Birch", "Birch K")
  expect match_for(label, others: [individual("{given} {surname}"), individual("Karl Birch")])
    is none
}

test "a nickname by itself ties with anyone who has that word in a name" {
  kit = Contact { ..individual("Katherine Ash"), aliases: [Alias { name: "Kit", kind: :nickname }] }
  expect match_for("Kit", others: [kit]) == everyone().size
  for other in kit_birches() { expect match_for("Kit", others: [kit, other]) is none }
}

test "a contact is as close a rival as the best of their names makes them" {
  joinery = Alias { name: "A Birch Joinery", kind: :trading }
  joiner = Contact { ..individual("Ash Birch"), aliases: [joinery] }
  expect match_for("A Birch", others: [company("A Birch Ltd"), joiner]) is none
}

test "an initial stands for a given name, but not for a word of a trading name" {
  expect match_for("D Whitfield") == dana
  expect match_for("M Lamp") is none
}

// Between them, these have names of one word and of several, and of every kind.
fn crowd() -> List<Contact> {
  taylor: ContactId = everyone().size
  everyone() + [
    company("Taylor & Co"),
    Contact {
      name: "Margaret Doyle",
      role: :staff(taylor),
      aliases: [Alias { name: "Peggy", kind: :nickname }],
    },
    company("Jane Smith Design"),
    Contact {
      ..individual("Tom Baker"),
      aliases: [
        Alias { name: "Jerry Baker Plumbing", kind: :trading },
        Alias { name: "Bloom", kind: :trading },
      ],
    },
  ]
}

test "no stranger's mail is assigned, whichever words of members' names their own is made of" {
  known = directory_of(crowd())
  names = crowd().flat_map(it => [it.name] + it.aliases.map(alias => alias.name))
  whole = (names + ["Sam Okafor", "Peggy Doyle"]).map(name => name_words(name).sorted())
  words = Set.of(whole.flat_map(name => name))
  beside = each("", "Fernwood Studio", "Taylor & Co", "Jane Smith Design", "Jerry Baker Plumbing")
  var assigned = List<Text>()
  for given in words {
    for surname in words {
      if whole.has([given, surname].sorted()) { continue }
      label = "{given} {surname}, {beside}"
      if automatic_match(known, Label.read(label, "")) is not none { assigned.push(label) }
    }
  }

  expect assigned == []
}

const new_names: List<Text> = ["Kit Birch", "KIT BÍRCH", "Kit Rowan Ash", "Ann Elm", "Elm Ltd"]

// Who each label is an exact match for. They have up to two words, alone or beside another name.
fn exact_matches(known: Directory) -> List<(Text, ContactId)> {
  words = ["", "Kit", "K", "Kitty", "Ann", "Birch", "Ash", "Elm"]
  var found = List<(Text, ContactId)>()
  for at, first in words {
    for second in words[at..] {
      for beside in ["", "Kit Birch", "Ann Elm", "Elm"] {
        label = "{first} {second}, {beside}"
        for fit in rank(known, Label.read(label, "")) {
          if fit.is_exact { found.push((label, fit.id)) }
        }
      }
    }
  }

  found
}

test "an exact match stays one, however often a person or their employer is renamed" {
  aliases = [
    Alias { name: "Kitty", kind: :nickname },
    Alias { name: "Kit Birch", kind: each(AliasKind.all) },
  ]
  var known =
    directory_of([company("Elm Ltd"), Contact { name: each(new_names), role: :staff(0), aliases }])
  id: ContactId = each(0, 1)
  for name in new_names.reversed() + new_names {
    before = exact_matches(known)
    known.update(id, Contact { ..known.contacts[id], name })
    after = exact_matches(known)
    expect not before.is_empty()
    expect before.filter(pair => not after.has(pair)) == []
  }
}

// A part of a name. `right` has the ways to write it, and `wrong` those that are someone else's.
data Spellings { entered: Text, right: List<Text>, wrong: List<Text> }

fn hyphenated_part(first: Str, second: Str, also_right: List<Text> = []) -> Spellings {
  Spellings {
    entered: "{first}-{second}",
    right: ["{first}-{second}", "{first} {second}", "{first}\u{2011}{second}"] + also_right,
    wrong: [
      first, second, "{second}-{first}", "{second} {first}", "{first[..1]} {second}",
      "{first} {second[..1]}", "{first}, {second}", "{first} c/o {second}",
    ]
      .filter(other => not also_right.has(other))
      .map(other => Text(other)),
  }
}

test "a hyphenated name counts only whole, in any place in any of someone's names" {
  given = each(
    Spellings { entered: "Kit", right: ["Kit", "K"], wrong: [] },
    hyphenated_part("Min", "Jun", also_right: ["M", "M J", "M-J"]),
    hyphenated_part("Anh", "The", also_right: ["A", "A The"]),
  )
  middle = each(
    Spellings { entered: "", right: [""], wrong: [] },
    hyphenated_part("Ivy", "Rose", also_right: ["", "I"]),
  )
  surname =
    each(Spellings { entered: "Birch", right: ["Birch"], wrong: [] }, hyphenated_part("Oak", "Elm"))
  name = "{given.entered} {middle.entered} {surname.entered}"
  aliases = [Alias { name: "Zizi", kind: :nickname }]
  known = directory_of([
    each(
      Contact { ..individual(name), aliases },
      Contact { ..individual("Quentin Yew"), aliases: aliases + [Alias { name, kind: :past }] },
    ),
  ])

  for last in surname.right + surname.wrong {
    is_theirs = surname.right.has(last)
    expect (automatic_match(known, Label.read("Zizi {last}", "")) == 0) == is_theirs
    for first in given.right + given.wrong {
      for second in middle.right + middle.wrong {
        label = "{first} {second} {last}"
        is_whole = is_theirs and given.right.has(first) and middle.right.has(second)
        expect (label, automatic_match(known, Label.read(label, "")) == 0) == (label, is_whole)
      }
    }
  }
}

test "a business's hyphenated name counts only whole too, by itself or beside one of its staff" {
  spellings = hyphenated_part("Oak", "Elm")
  known = directory_of([company(spellings.entered), Contact { name: "Kit Oak", role: :staff(0) }])
  for written in spellings.right + spellings.wrong {
    is_whole = spellings.right.has(written)
    expect (automatic_match(known, Label.read(written, "")) == 0) == is_whole
    expect (automatic_match(known, Label.read("{written}, Kit Oak", "")) == 1) == is_whole
  }
}

test "a label's hyphenated name isn't shared out between someone and their employer" {
  known = directory_of([company("Elm & Co"), Contact { name: "Kit Oak", role: :staff(0) }])
  expect automatic_match(known, Label.read(each("Kit Oak-Elm", "K Elm-Oak"), "")) is none
  dash = each(" - ", " – ", "—", "--", " c/o-")
  expect automatic_match(known, Label.read("Kit Oak{dash}Elm", "")) == 1
}

// Each of these but the first is left out of some labels.
const slippery_words: List<Text> = [
  "Ash", "Care", "of", "Co", "&", "The", "Ltd", "Dr", "Private", "c/o", ", Canal Street", "-",
]

test "any name of a recipient's is an exact match for them, whatever it's made of" {
  set_time_limit(2m)
  (first, second) = (each(slippery_words), each(slippery_words))
  for third in slippery_words + [""] {
    name = "{first} {second} {third}"
    aliases = [Alias { name, kind: :past }]
    for owner in [company(name), individual(name), Contact { ..company("Zed"), aliases }] {
      label = Label.read(name.upper_ascii(), "12 Canal Street")
      expect (name, automatic_match(directory_of([owner]), label) == 0) == (name, true)
    }
  }
}

test "a surname of Care or Co tells people apart, as any other does" {
  (surname, other) = each(("Care", "Co"), ("Co", "Care"))
  form = each("Sam _", "Mr Sam _", "_, Sam", "Sam _, Fernwood Studio", "Fernwood Studio, Sam _")
  label = form.replace("_", surname)
  colleague = Contact { name: "Sam {surname}", role: :staff(fernwood) }
  expect match_for(label) is none
  expect match_for(label, others: [Contact { ..colleague, name: "Sam {other}" }]) is none
  expect match_for(label.replace("Sam", "Kit"), others: [
    Contact { ..colleague, name: "Kit {surname}" },
  ]) == everyone().size
  expect match_for("Kit", others: [individual("Kit {surname}")]) is none
  expect match_for("Fernwood Studio, attn {surname}") is none
}

test "Co is a legal form after a business's name, and only there" {
  form = each("Co", "& Co", "and Co.", "Co Ltd", "& Co. Ltd")
  founder = Contact { name: "Kit Oak", role: :staff(everyone().size) }
  expect match_for("Fernwood Studio {form}") == fernwood
  expect match_for("Moth & Lamp {form}") == dana
  expect match_for("Sam Okafor, Fernwood {form}") == sam
  expect match_for("Kit Oak, Oak {form}", others: [company("Oak {form}"), founder])
    == everyone().size + 1
  expect match_for("Birch", others: [company("Birch {form}")]) == everyone().size
  expect match_for("Sam {form}") is none and match_for("Sam Nair {form}") is none

  baker = Contact {
    ..individual("Katherine Ash"),
    aliases: [
      Alias { name: "Kit", kind: :nickname },
      Alias { name: "Kit the Baker", kind: :trading },
    ],
  }

  expect match_for("Kit {form}", others: [baker]) is none
}

test "a title in a company's name is part of it, and any other title still makes the Desk ask" {
  (name, without) = each(
    ("Dr Bike", "Bike"),
    ("Personal Care", "The Care Co"),
    ("Elm Private Equity", "Elm Equity"),
    ("Mr & Mrs Birch", "Mrs Birch"),
  )
  others = [company(name)]
  for label in ["{name} Ltd", "The {name} Co", "{name}, 12 Canal Street"] {
    expect match_for(label, others: others) == everyone().size
  }

  expect match_for(without, others: others) is none
  for mark in ["Dr", "Mr", "Private", "Personal"] {
    expect match_for("{mark}, {name}", others: others) is none
    expect match_for("{name}, {mark}", others: others) is none
    expect match_for("{mark}, {without}", others: others) is none
  }
}

test "of two names that score alike, the ranking gives one that's exact, or else their present one" {
  oak = Alias { name: "Oak", kind: :past }
  known = directory_of([Contact { ..company("Oak Elm"), aliases: [oak] }])
  expect rank(known, Label.read("Oak Ltd", ""))[0].alias == oak
  expect rank(known, Label.read("Private, Oak Ltd", ""))[0].alias is none
}
