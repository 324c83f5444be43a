// Reads what's written on an envelope into the words that could name someone.
import text_search
import unicode

// `is_for_a_person` says that the label has a title, or is marked as private.
pub data Label { words: List<Text>, is_for_a_person: Bool }

const personal_marks = "mr mrs ms miss mx dr prof private personal confidential"
const filler = "the and of for at attn attention fao care ltd limited llp llc inc plc gmbh co"

// These are a label's short forms of "care of" and "trading as".
const abbreviations = "c/o t/a"

fn is_among(word: Str, listed: Str) -> Bool { listed.split(' ').any(other => other == word) }

// Case, accents and apostrophes are dropped, so "O'Néill" and "ONEILL" are the same word.
fn all_words(text: Str) -> List<Text> {
  plain = text_search.fold(text).replace("'", "").replace("’", "")
  var words = List<Text>()
  for piece in unicode.split_where(plain, c => c != '/' and not unicode.is_word_char(c)) {
    if is_among(piece, abbreviations) { continue }
    for word in piece.split('/') {
      if not word.is_empty() { words.push(word) }
    }
  }

  words
}

// The words that tell one name from another.
pub fn name_words(name: Str) -> List<Text> {
  all_words(name).filter(word => not is_among(word, filler) and not is_among(word, personal_marks))
}

// Commas stand for the label's line breaks. Lines of the building's own address are left out, but
// only whole ones, so that "Canal Bikes" keeps its name in Canal Street.
pub fn Label.read(text: Str, house_address: Str) -> Label {
  house = all_words(house_address)
  var label = Label { words: [], is_for_a_person: false }
  for line in text.split(',') {
    words = all_words(line)
    if words.all(word => house.has(word)) { continue }
    if words.any(word => is_among(word, personal_marks)) { label.is_for_a_person = true }
    label.words.append(name_words(line))
  }

  label
}
