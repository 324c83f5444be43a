const house = "The Foundry, 12 Canal Street, Leeds"

expect name_words("Zoë O’NEILL-Park") == ["zoe", "oneill", "park"]
expect name_words("The Moth & Lamp Co. Ltd") == name_words("moth and lamp")
expect name_words("P.Nair,c/o Fernwood") == ["p", "nair", "fernwood"]
expect name_words("Ольга 王") == ["ольга", "王"]
expect name_words(" – ,, ").is_empty()

expect Label.read("Canal Bikes, 12 Canal Street, LEEDS", house).words == ["canal", "bikes"]
expect Label.read("Dr. Nair", house) == Label { words: ["nair"], is_for_a_person: true }
expect Label.read("PRIVATE, Fernwood", "").is_for_a_person
expect not Label.read("Fernwood", "").is_for_a_person

test "a title or a mark of privacy says that a label is for a person, and isn't part of a name" {
  mark = each("Mr", "Mrs", "Ms", "Miss", "Mx", "Dr", "Prof.", "Private", "Personal", "Confidential")
  expect Label.read("{mark} Birch", "") == Label { words: ["birch"], is_for_a_person: true }
}

test "a legal form doesn't tell two companies apart" {
  form = each("Ltd", "Limited", "LLP", "LLC", "Inc.", "plc", "GmbH", "& Co")
  expect name_words("Birch {form}") == ["birch"]
}
