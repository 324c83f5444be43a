// Measures how well one name accounts for the words of a label.
import ./co { business_words }
import ./labels { Hyphenated, Label, Mark, hyphenated_in, marks_in, name_words }
import ./splitting { plainly }

// How alike a label's word and a name's word are, from the most alike down.
pub table Likeness | points: Size {
  same             | 10
  misspelled       | 7
  shortened        | 6
  initial          | 5
}

// `marks` are those that are part of a business's name, as in "Dr Bike".
pub data Name {
  plain: Text,
  words: List<Text>,
  hyphenated: List<Hyphenated>,
  marks: List<Mark>,
  is_personal: Bool,
}

pub fn Name.new(written: Str, is_personal: Bool) -> Name {
  claim result.plain == plainly(written)

  Name {
    plain: plainly(written),
    words: if is_personal { name_words(written) } else { business_words(written) },
    hyphenated: hyphenated_in(written),
    marks: if is_personal { [] } else { marks_in(written) },
    is_personal,
  }
}

// `is_whole` says that the label has all of the name that it needs, and `is_guess` that some of it
// is misspelled, shortened or broken up. `rest` has the label's words that it didn't account for.
pub data Fit { points: Size, is_whole: Bool, is_guess: Bool, rest: List<Text> }

pub fn Fit.explains_all(self) -> Bool { @rest.is_empty() and not @is_guess }

// Whether one letter was changed, dropped or added, or two neighbors were swapped.
fn is_one_slip_apart(first: Str, second: Str) -> Bool {
  (a, b) = (first.chars.list(), second.chars.list())
  shortest = min(a.size, b.size)
  var front = 0, back = 0
  while front < shortest and a[front] == b[front] { front += 1 }
  while front + back < shortest and a[a.size - 1 - back] == b[b.size - 1 - back] { back += 1 }
  match (a.size - front - back, b.size - front - back) {
    (1, 1) | (1, 0) | (0, 1) => true
    (2, 2) => a[front] == b[front + 1] and a[front + 1] == b[front]
    else => false
  }
}

fn Name.likeness(self, at: Size, typed: Str) -> Likeness? {
  word = @words[at]
  length = typed.char_count()
  if typed == word { return :same }
  if min(length, word.char_count()) >= 3 and is_one_slip_apart(typed, word) { return :misspelled }
  if not word.starts_with(typed) { return none }
  if length > 1 { :shortened } else if @is_personal { :initial } else { none }
}

// A label may leave out a person's middle names, but an initial won't do for their surname.
fn Name.is_enough(self, at: Size, found: Likeness?) -> Bool {
  if at + 1 == @words.size { return found is not none and found != :initial }
  found is not none or (@is_personal and at > 0)
}

// Whether these words have some of a hyphenated name, but not all of it in a row. Anna Jones isn't
// Anna Smith-Jones, and nor is Anna Jones-Smith.
fn Name.is_broken_up(self, label: Label, label_words: [Text]) -> Bool {
  @hyphenated.any(part => {
    count = part.words.count(word => label_words.has(word))
    count > 0 and (count < part.words.size or not label.says(part.phrase))
  })
}

// Pairs the name's words with these of the label's, in any order, and uses each word only once.
// Returns none if they have no more than initials in common.
pub fn Name.fit(self, label: Label, label_words: [Text]) -> Fit? {
  var rest: List<Text> = copy label_words
  var found: List<Likeness?> = List.filled(@words.size, none)
  for likeness in Likeness.all {
    for at in 0..@words.size {
      if found[at] is not none { continue }
      position = rest.find_where(typed => @likeness(at, typed) == likeness) else continue
      _ = rest.remove(position)
      found[at] = likeness
    }
  }

  if found.all(likeness => likeness is none or likeness == :initial) { return none }
  has_words = every at in 0..found.size { @is_enough(at, found[at]) }
  Fit {
    points: found.sum(likeness => likeness?.points else 0),
    is_whole: has_words and @marks.all(mark => mark.is_one_of(label.marks)),
    is_guess: found.has(:misspelled) or found.has(:shortened) or @is_broken_up(label, label_words),
    rest,
  }
}
