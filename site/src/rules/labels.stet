// Reads what's written on an envelope into the words that could name someone.
import text_search
import unicode

pub data Label {
  words: List<Text> = [],
  // The `label_key` of each line, apart from the building's address.
  lines: List<Text> = [],
  hyphenated: List<Hyphenated> = [],
  // Whether it has a title, or is marked as private.
  is_for_a_person: Bool = false,
  // The `label_key` of all of it.
  whole: Text,
}

// A name such as Smith-Jones. `phrase` is its `label_key`, and `words` leaves out any initials.
pub data Hyphenated { phrase: Text, words: List<Text> }

const personal_marks = "mr mrs ms miss mx dr prof private personal confidential"
const filler = "the and of for at attn attention fao care ltd limited llp llc inc plc gmbh co"

// These are a label's short forms of "care of" and "trading as".
const abbreviations = "c/o t/a"

fn is_among(word: Str, listed: Str) -> Bool { listed.split(' ').any(other => other == word) }

// Case, accents and apostrophes are dropped, so "O'Néill" and "ONEILL" are the same word.
fn plainly(text: Str) -> Text { text_search.fold(text).replace("'", "").replace("’", "") }

// What a label is remembered by: all of its words in order, even those that name nobody. It's empty
// if the label has no letters or digits.
pub fn label_key(text: Str) -> Text {
  unicode
    .split_where(plainly(text), c => not unicode.is_word_char(c))
    .filter(word => word.chars.any(c => unicode.is_letter(c) or unicode.is_digit(c)))
    .join(" ")
}

fn all_words(text: Str) -> List<Text> {
  plain = plainly(text)
  var words = List<Text>()
  for piece in unicode.split_where(plain, c => c != '/' and not unicode.is_word_char(c)) {
    if is_among(piece, abbreviations) { continue }
    for word in piece.split('/') {
      if not word.is_empty() { words.push(word) }
    }
  }

  words
}

// The words that tell one name from another.
pub fn name_words(name: Str) -> List<Text> {
  all_words(name).filter(word => not is_among(word, filler) and not is_among(word, personal_marks))
}

// Splits a text into its words, but not at a hyphen. A long dash is no hyphen, though it folds to
// one.
fn split_keeping_hyphens(text: Str) -> List<Text> {
  plain = plainly(text.replace("—", " ")).replace("--", " ")
  unicode.split_where(plain, c => c != '-' and not unicode.is_word_char(c)).map(part => Text(part))
}

pub fn hyphenated_in(text: Str) -> List<Hyphenated> {
  split_keeping_hyphens(text).filter(part => part.has('-')).map(part => Hyphenated {
    phrase: label_key(part),
    words: name_words(part).filter(word => word.char_count() > 1),
  })
}

pub fn surname_in(name: Str) -> Text? {
  split_keeping_hyphens(name).last_where(part => not name_words(part).is_empty())
}

// Whether one of its lines has these words in a row.
pub fn Label.says(self, phrase: Str) -> Bool {
  @lines.any(line => " {line} ".contains(" {phrase} "))
}

fn has_digit(word: Str) -> Bool { word.bytes.any(byte => byte.is_digit()) }

// Streets are named after people, so it takes more than a shared word to begin the address. It
// takes a number, or a whole line such as "Canal Street".
fn could_begin_address(words: [Text], house_address: Str) -> Bool {
  words.any(word => has_digit(word))
    or house_address.split(',')
      .any(line => all_words(line).filter(word => not has_digit(word)) == words)
}

// Commas stand for the label's line breaks. The building's own address is left out, once a name has
// come before it. Only whole lines are, so that "Canal Bikes" keeps its name in Canal Street.
pub fn Label.read(text: Str, house_address: Str) -> Label {
  claim result.whole == label_key(text)

  house = all_words(house_address)
  var label = Label { whole: label_key(text) }
  var has_address_begun = false
  for line in text.split(',') {
    words = all_words(line)
    if words.is_empty() { continue }
    if not label.words.is_empty() and words.all(word => house.has(word)) {
      has_address_begun = has_address_begun or could_begin_address(words, house_address)
      if has_address_begun { continue }
    }

    if words.any(word => is_among(word, personal_marks)) { label.is_for_a_person = true }
    label.words.append(name_words(line))
    label.lines.push(label_key(line))
    label.hyphenated.append(hyphenated_in(line))
  }

  label
}
