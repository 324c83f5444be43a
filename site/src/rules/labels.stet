// Reads what's written on an envelope into the words that could name someone.
import text_search
import unicode

pub data Label {
  words: List<Text> = [],
  // The `phrase_of` each line, apart from the building's address.
  lines: List<Text> = [],
  hyphenated: List<Hyphenated> = [],
  marks: List<Mark> = [],
  // All of it, `plainly`.
  plain: Text,
  // The `label_key` of all of it.
  whole: Text,
}

// A name such as Smith-Jones. `words` leaves out any initials.
pub data Hyphenated { phrase: Text, words: List<Text> }

// A title, or a word such as "Private", with the words on each side of it.
pub data Mark { word: Text, before: Text?, after: Text? }

const personal_marks = "mr mrs ms miss mx dr prof private personal confidential"
const filler = "the and of for at attn attention fao ltd limited llp llc inc plc gmbh"

// These are a label's short forms of "care of" and "trading as".
const abbreviations = "c/o t/a"

fn is_among(word: Str, listed: Str) -> Bool { listed.split(' ').any(other => other == word) }

// Case, accents and apostrophes are dropped, so "O'Néill" and "ONEILL" are the same word.
pub fn plainly(text: Str) -> Text {
  text_search.fold(text).replace("'", "").replace("’", "").trim()
}

fn spelled_out(text: Str) -> Text { text.replace("&", " and ") }

// What a label is remembered by: all of its words in order, even those that name nobody. It's empty
// if the label has no letters or digits.
pub fn label_key(text: Str) -> Text {
  unicode
    .split_where(plainly(text), c => not unicode.is_word_char(c))
    .filter(word => word.chars.any(c => unicode.is_letter(c) or unicode.is_digit(c)))
    .join(" ")
}

fn phrase_of(text: Str) -> Text { label_key(spelled_out(text)) }

fn all_words(text: Str) -> List<Text> {
  plain = plainly(text)
  var words = List<Text>()
  for piece in unicode.split_where(plain, c => c != '/' and not unicode.is_word_char(c)) {
    if is_among(piece, abbreviations) { continue }
    for word in piece.split('/') {
      if not word.is_empty() { words.push(word) }
    }
  }

  words
}

// Care and Co are surnames too, so they're only filler in "care of" and "& Co".
fn is_filler(words: [Text], at: Size) -> Bool {
  match words[at] {
    "care" => words.get(at + 1) == "of"
    "co" => at > 0 and words[at - 1] == "and"
    else => is_among(words[at], filler)
  }
}

// The words that tell one name from another.
pub fn name_words(name: Str) -> List<Text> {
  words = all_words(spelled_out(name))
  var kept = List<Text>()
  for at, word in words {
    if not is_filler(words, at) and not is_among(word, personal_marks) { kept.push(word) }
  }

  kept
}

// A "Co" at the end of a business's name is only its legal form.
pub fn business_words(name: Str) -> List<Text> {
  var words = name_words(name)
  if words.size > 1 and words.last() == "co" and surname_in(name) == "co" { _ = words.pop() }
  words
}

pub fn marks_in(text: Str) -> List<Mark> {
  words = all_words(spelled_out(text))
  var marks = List<Mark>()
  for at, word in words {
    if not is_among(word, personal_marks) { continue }
    marks.push(Mark { word, before: words[..at].last(), after: words.get(at + 1) })
  }

  marks
}

// It takes a neighbor in common, since the "Dr" of "Dr Nair" isn't that of "Dr Bike".
pub fn Mark.is_one_of(self, others: [Mark]) -> Bool {
  others.any(other => {
    has_same_before = @before is not none and @before == other.before
    has_same_after = @after is not none and @after == other.after
    @word == other.word and (has_same_before or has_same_after)
  })
}

// Splits a text into its words, but not at a hyphen. A long dash is no hyphen, though it folds to
// one.
fn split_keeping_hyphens(text: Str) -> List<Text> {
  plain = plainly(text.replace("—", " ")).replace("--", " ")
  unicode.split_where(plain, c => c != '-' and not unicode.is_word_char(c)).map(part => Text(part))
}

pub fn hyphenated_in(text: Str) -> List<Hyphenated> {
  split_keeping_hyphens(text).filter(part => part.has('-')).map(part => Hyphenated {
    phrase: phrase_of(part),
    words: name_words(part).filter(word => word.char_count() > 1),
  })
}

pub fn surname_in(name: Str) -> Text? {
  split_keeping_hyphens(name).last_where(part => not name_words(part).is_empty())
}

// Whether one of its lines has these words in a row.
pub fn Label.says(self, phrase: Str) -> Bool {
  @lines.any(line => " {line} ".contains(" {phrase} "))
}

fn has_digit(word: Str) -> Bool { word.bytes.any(byte => byte.is_digit()) }

// Streets are named after people, so it takes more than a shared word to begin the address. It
// takes a number, or a whole line such as "Canal Street".
fn could_begin_address(words: [Text], house_address: Str) -> Bool {
  words.any(word => has_digit(word))
    or house_address.split(',')
      .any(line => all_words(line).filter(word => not has_digit(word)) == words)
}

// Commas stand for the label's line breaks. The building's own address is left out, once a name has
// come before it. Only whole lines are, so that "Canal Bikes" keeps its name in Canal Street.
pub fn Label.read(text: Str, house_address: Str) -> Label {
  claim result.whole == label_key(text) and result.plain == plainly(text)

  house = all_words(house_address)
  var label = Label { plain: plainly(text), whole: label_key(text) }
  var has_address_begun = false
  for line in text.split(',') {
    words = all_words(line)
    if words.is_empty() { continue }
    if not label.words.is_empty() and words.all(word => house.has(word)) {
      has_address_begun = has_address_begun or could_begin_address(words, house_address)
      if has_address_begun { continue }
    }

    label.words.append(name_words(line))
    label.lines.push(phrase_of(line))
    label.hyphenated.append(hyphenated_in(line))
    label.marks.append(marks_in(line))
  }

  label
}
