// Reads what's written on an envelope into the words that could name someone.
import ./co
import ./splitting { all_words, label_key, plainly, split_keeping_hyphens }

pub data Label {
  // The `name_words` of its lines, apart from the building's address.
  words: List<Text> = [],
  // The `phrase_of` each of those lines.
  lines: List<Text> = [],
  hyphenated: List<Hyphenated> = [],
  marks: List<Mark> = [],
  // All of it, `plainly`.
  plain: Text,
  // What it's remembered by, which is the `label_key` of all of it.
  key: Text,
}

// A name such as Smith-Jones. `words` leaves out any initials.
pub data Hyphenated { phrase: Text, words: List<Text> }

// A title, or a word such as "Private", with the words on each side of it.
pub data Mark { word: Text, before: Text?, after: Text? }

const personal_marks = "mr mrs ms miss mx dr prof private personal confidential"
const filler = "the and of for at attn attention fao ltd limited llp llc inc plc gmbh"

fn is_among(word: Str, listed: Str) -> Bool { listed.split(' ').any(other => other == word) }

fn spelled_out(text: Str) -> Text { text.replace("&", " and ") }

// The form in which `Label.says` looks for words in a row.
fn phrase_of(text: Str) -> Text { label_key(spelled_out(text)) }

// Care is a surname too, so it's only filler in "care of".
fn is_filler(words: [Text], at: Size) -> Bool {
  is_care_of = words[at] == "care" and words.get(at + 1) == "of"
  is_care_of or co.is_and_co(words, at) or is_among(words[at], filler)
}

// The words that tell one name from another.
pub fn name_words(name: Str) -> List<Text> {
  words = all_words(spelled_out(name))
  var kept = List<Text>()
  for at, word in words {
    if not is_filler(words, at) and not is_among(word, personal_marks) { kept.push(word) }
  }

  kept
}

pub fn marks_in(text: Str) -> List<Mark> {
  words = all_words(spelled_out(text))
  var marks = List<Mark>()
  for at, word in words {
    if not is_among(word, personal_marks) { continue }
    marks.push(Mark { word, before: words[..at].last(), after: words.get(at + 1) })
  }

  marks
}

// It takes a neighbor in common, since the "Dr" of "Dr Nair" isn't that of "Dr Bike".
pub fn Mark.is_one_of(self, others: [Mark]) -> Bool {
  others.any(other => {
    has_same_before = @before is not none and @before == other.before
    has_same_after = @after is not none and @after == other.after
    @word == other.word and (has_same_before or has_same_after)
  })
}

pub fn hyphenated_in(text: Str) -> List<Hyphenated> {
  split_keeping_hyphens(text).filter(part => part.has('-')).map(part => Hyphenated {
    phrase: phrase_of(part),
    words: name_words(part).filter(word => word.char_count() > 1),
  })
}

pub fn surname_in(name: Str) -> Text? {
  split_keeping_hyphens(name).last_where(part => not name_words(part).is_empty())
}

// Whether one of its lines has these words in a row.
pub fn Label.says(self, phrase: Str) -> Bool {
  @lines.any(line => " {line} ".contains(" {phrase} "))
}

fn has_digit(word: Str) -> Bool { word.bytes.any(byte => byte.is_digit()) }

// Streets are named after people, so it takes more than a shared word to begin the address. It
// takes a number, or a whole line such as "Canal Street".
fn could_begin_address(words: [Text], house_address: Str) -> Bool {
  words.any(word => has_digit(word))
    or house_address.split(',')
      .any(line => all_words(line).filter(word => not has_digit(word)) == words)
}

// Commas stand for the label's line breaks. The building's own address is left out, once a name has
// come before it. Only whole lines are, so that "Canal Bikes" keeps its name in Canal Street.
pub fn Label.read(text: Str, house_address: Str) -> Label {
  claim result.key == label_key(text) and result.plain == plainly(text)

  house = all_words(house_address)
  var label = Label { plain: plainly(text), key: label_key(text) }
  var has_address_begun = false
  for line in text.split(',') {
    words = all_words(line)
    if words.is_empty() { continue }
    if not label.words.is_empty() and words.all(word => house.has(word)) {
      has_address_begun = has_address_begun or could_begin_address(words, house_address)
      if has_address_begun { continue }
    }

    label.words.append(name_words(line))
    label.lines.push(phrase_of(line))
    label.hyphenated.append(hyphenated_in(line))
    label.marks.append(marks_in(line))
  }

  label
}
