import ./co { business_words }

const house = "The Foundry, 12 Canal Street, Leeds"

expect name_words("Zoë O’NEILL-Park") == ["zoe", "oneill", "park"]
expect business_words("The Moth & Lamp Co. Ltd") == business_words("moth and lamp")
expect name_words("P.Nair,c/o Fernwood") == ["p", "nair", "fernwood"]
expect name_words("Ольга 王") == ["ольга", "王"]
expect name_words(" – ,, ").is_empty()

expect Label.read("Canal Bikes, 12 Canal Street, LEEDS", house).words == ["canal", "bikes"]

expect Label.read("Dr. Nair", house) == Label {
  words: ["nair"],
  lines: ["dr nair"],
  marks: [Mark { word: "dr", before: none, after: "nair" }],
  plain: "dr. nair",
  key: "dr nair",
}

expect Label.read("PRIVATE, Fernwood", "").marks.size == 1
expect Label.read("Fernwood", "").marks.is_empty()

test "the building's address may be written in part, or without its commas" {
  address = each("c/o The Foundry", "Canal Street", "12 Canal Street Leeds", "12, Canal Street")
  expect Label.read("Birch, {address}", house).words == ["birch"]
}

test "a title or a mark of privacy says that a label is for a person, and isn't part of a name" {
  mark = each("Mr", "Mrs", "Ms", "Miss", "Mx", "Dr", "Prof.", "Private", "Personal", "Confidential")
  label = Label.read("{mark} Birch", "")
  expect label.words == ["birch"] and label.marks.size == 1
}

test "a legal form doesn't tell two companies apart" {
  form = each("Ltd", "Limited", "LLP", "LLC", "Inc.", "plc", "GmbH", "& Co")
  expect name_words("Birch {form}") == ["birch"]
}

// Buildings and streets are named after people, and members after buildings.
const namesake_lines = ["The Albert", "George House", "5 Victoria Park Dr", "York", "YO1 7HH"]
const namesake_words = ["Albert", "George", "House", "Victoria", "Park", "Dr", "York"]

fn namesakes() -> List<Text> {
  pairs = namesake_words.flat_map(first => namesake_words.map(last => "{first} {last}"))
  (pairs + namesake_words.map(word => Text(word))).filter(name => not name_words(name).is_empty())
}

test "a label reads the same with the building's address on it, whoever it's for" {
  address = namesake_lines.join(", ")
  for name in namesakes() {
    var labels: List<Text> = [name, "{name}, Birch Studio", "Private, {name}, Birch Studio"]

    // After the company, a whole line of the address can't be told from the address itself.
    if not namesake_lines.any(line => line == name) { labels.push("Birch Studio, {name}") }
    for label in labels {
      for from in 0..=namesake_lines.size {
        written = "{label}, {namesake_lines[from..].join(", ")}"
        expect Label.read(written, address)
          == Label { ..Label.read(label, ""), plain: plainly(written), key: label_key(written) }
      }
    }
  }
}

test "case, accents, punctuation and spacing don't count in a remembered label" {
  written = each("Zoë K O'Neill, Flat 2", "  ZOE  K.O’NEILL -- flat/2 ", "(zoe k oneill) flat #2!")
  expect label_key(written) == "zoe k oneill flat 2"
}

test "every word of a remembered label counts, and so does their order" {
  labels = [
    "Ann Amos", "Amos Ann", "Anna Mos", "Ann Ann Amos", "Ms Ann Amos", "The Ann Amos",
    "Ann Amos Ltd", "Ann c/o Amos", "Ann t/a Amos", "Ann Amos, Flat 2", "Ann Amos, Flat 3",
    "Ann Amos, Leeds",
  ]
  expect Set.of(labels.map(label => Label.read(label, house).key)).size == labels.size
}

expect label_key(each("", "???", " – ,/'_ ", "❤\u{fe0f}", "\u{301}")) == ""
expect label_key(each("7", "王", "The", "c/o")) != ""
