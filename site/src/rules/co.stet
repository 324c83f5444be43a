// What "Co" means. It's a surname as well as a business's legal form, so it counts as a word of a
// name like any other, except as this file says.
import ./labels { Label, name_words, surname_in }
import ./names { Name }
import ./scoring { KnownName }

// The "Co" of "& Co" names nobody, in any name or label.
pub fn is_and_co(words: [Text], at: Size) -> Bool {
  words[at] == "co" and at > 0 and words[at - 1] == "and"
}

// But "Sam & Co" is a business that Sam may have nothing to do with.
pub fn makes_a_business_of(label: Label, name: Name) -> Bool {
  name.is_personal and label.says("and co")
}

// A "Co" at the end of a business's name is only its legal form, unless it follows a hyphen.
pub fn business_words(name: Str) -> List<Text> {
  var words = name_words(name)
  if words.size > 1 and words.last() == "co" and surname_in(name) == "co" { _ = words.pop() }
  words
}

// On a label, a bare "Co" is a legal form after a word of one of a contact's businesses, unless
// `first` takes that word for a person's name. So it is in "Fernwood Co", but not in "Sam Co".
pub fn without_legal_form(label: Label, first: Name, names: [KnownName]) -> Label {
  at = label.words.find("co") else return label
  businesses = names.filter(other => not other.name.is_personal and not other.name.words.has("co"))
  is_legal_form = businesses.flat_map(other => other.name.words).any(word => {
    taken = if first.is_personal { first.words.count(other => other == word) } else { 0 }
    label.says("{word} co") and label.words.count(other => other == word) > taken
  })

  if not is_legal_form { return label }
  Label { ..label, words: label.words[..at] + label.words[at + 1..] }
}
