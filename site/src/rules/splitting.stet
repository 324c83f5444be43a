// The three ways in which a text is split into words. Each keeps something that the others drop.
//
// - `label_key` keeps every word, since "Ann c/o Amos" and "Ann Amos" are remembered apart. Its
//   answers are saved, so it mustn't change along with the way that names are read.
// - `all_words` drops "c/o" and "t/a", whose letters would be taken for initials.
// - `split_keeping_hyphens` leaves "Smith-Jones" in one piece, where the others see two words.
import text_search
import unicode

// Case, accents and apostrophes are dropped, so "O'Néill" and "ONEILL" are the same word.
pub fn plainly(text: Str) -> Text {
  text_search.fold(text).replace("'", "").replace("’", "").trim()
}

// What a label is remembered by. It's empty if the label has no letters or digits.
pub fn label_key(text: Str) -> Text {
  unicode
    .split_where(plainly(text), c => not unicode.is_word_char(c))
    .filter(word => word.chars.any(c => unicode.is_letter(c) or unicode.is_digit(c)))
    .join(" ")
}

pub fn all_words(text: Str) -> List<Text> {
  plain = plainly(text)
  var words = List<Text>()
  for piece in unicode.split_where(plain, c => c != '/' and not unicode.is_word_char(c)) {
    if piece is "c/o" | "t/a" { continue }
    for word in piece.split('/') {
      if not word.is_empty() { words.push(word) }
    }
  }

  words
}

// A long dash is no hyphen, though it folds to one.
pub fn split_keeping_hyphens(text: Str) -> List<Text> {
  plain = plainly(text.replace("—", " ")).replace("--", " ")
  unicode.split_where(plain, c => c != '-' and not unicode.is_word_char(c)).map(part => Text(part))
}
