const house = "The Foundry, 12 Canal Street, Leeds"

expect name_words("Zoë O’NEILL-Park") == ["zoe", "oneill", "park"]
expect name_words("The Moth & Lamp Co. Ltd") == name_words("moth and lamp")
expect name_words("P.Nair,c/o Fernwood") == ["p", "nair", "fernwood"]
expect name_words("Ольга 王") == ["ольга", "王"]
expect name_words(" – ,, ").is_empty()

expect Label.read("Canal Bikes, 12 Canal Street, LEEDS", house).words == ["canal", "bikes"]
expect Label.read("Dr. Nair", house) == Label { words: ["nair"], is_for_a_person: true }
expect Label.read("PRIVATE, Fernwood", "").is_for_a_person
expect not Label.read("Fernwood", "").is_for_a_person

test "the building's address may be written in part, or without its commas" {
  address = each("c/o The Foundry", "Canal Street", "12 Canal Street Leeds", "12, Canal Street")
  expect Label.read("Birch, {address}", house).words == ["birch"]
}

test "a title or a mark of privacy says that a label is for a person, and isn't part of a name" {
  mark = each("Mr", "Mrs", "Ms", "Miss", "Mx", "Dr", "Prof.", "Private", "Personal", "Confidential")
  expect Label.read("{mark} Birch", "") == Label { words: ["birch"], is_for_a_person: true }
}

test "a legal form doesn't tell two companies apart" {
  form = each("Ltd", "Limited", "LLP", "LLC", "Inc.", "plc", "GmbH", "& Co")
  expect name_words("Birch {form}") == ["birch"]
}

// Buildings and streets are named after people, and members after buildings.
const namesake_lines = ["The Albert", "George House", "5 Victoria Park Dr", "York", "YO1 7HH"]
const namesake_words = ["Albert", "George", "House", "Victoria", "Park", "Dr", "York"]

fn namesakes() -> List<Text> {
  pairs = namesake_words.flat_map(first => namesake_words.map(last => "{first} {last}"))
  (pairs + namesake_words.map(word => Text(word))).filter(name => not name_words(name).is_empty())
}

test "a label reads the same with the building's address on it, whoever it's for" {
  address = namesake_lines.join(", ")
  for name in namesakes() {
    var labels: List<Text> = [name, "{name}, Birch Studio", "Private, {name}, Birch Studio"]

    // After the company, a whole line of the address can't be told from the address itself.
    if not namesake_lines.any(line => line == name) { labels.push("Birch Studio, {name}") }
    for label in labels {
      for from in 0..=namesake_lines.size {
        written = "{label}, {namesake_lines[from..].join(", ")}"
        expect Label.read(written, address) == Label.read(label, "")
      }
    }
  }
}
