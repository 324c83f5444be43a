// Scores a label for one contact, by all the names that they and their employer go by.
import ./co
import ./contacts { Alias, Contact, ContactId }
import ./directory { Directory }
import ./labels { Label, surname_in }
import ./names { Likeness, Name }
import ./splitting { plainly }

// `score` is the percentage of the label that a contact accounts for. It ignores the rest of their
// name, so "Northlight" fits Northlight Films and Northlight Capital Partners equally. `is_exact`
// says that the label has a whole name of theirs, spelled right, and nothing else.
pub data ContactFit { score: Int, alias: Alias?, is_exact: Bool }

pub data KnownName { name: Name, alias: Alias? }

// The names that may be on a label for one contact. `all` has both of the others.
data Names { own: List<KnownName>, employers: List<KnownName>, all: List<KnownName> }

// A person's nickname is tried both by itself and with each surname that they've had.
pub fn known_names(contact: Contact) -> List<KnownName> {
  claim result.size > 0 and result[0].name.plain == plainly(contact.name)

  var known: List<KnownName> = [
    KnownName { name: Name(contact.name, contact.is_person()), alias: none },
  ]
  for alias in contact.aliases {
    is_personal = contact.is_person() and alias.kind != :trading
    known.push(KnownName { name: Name(alias.name, is_personal), alias })
    if not is_personal or alias.kind != :nickname { continue }
    for full_name in [contact.name] + contact.past_names() {
      if surname_in(full_name) is some(surname) {
        known.push(KnownName { name: Name("{alias.name} {surname}", true), alias })
      }
    }
  }

  known
}

// A label often has a second name, such as the employer's. Returns the points that the best of
// these earns, which are halved if it's only partly there.
fn second_name_points(label: Label, others: [KnownName], words: [Text]) -> Int {
  earned = others.filter_map(other => {
    fit = try other.name.fit(label, words)
    points: Int = if fit.is_whole { fit.points } else { fit.points / 2 }
    some(points)
  })

  earned.max() else 0
}

// Whether the words that `first` left over are surely a second name of the same contact's, and not
// somebody else. That takes their employer's name, or the whole of a different one of their own.
fn is_rest_theirs(label: Label, first: Name, rest: [Text], names: Names) -> Bool {
  if rest.is_empty() { return not co.makes_a_business_of(label, first) }

  // "Sam Taylor" is likelier to be a stranger than Sam of Taylor & Co.
  if label.words.size == 2 { return false }

  // And "Anna Smith-Jones" isn't Anna Smith of Jones & Co.
  is_shared_out = label.hyphenated.any(part => {
    not names.all.any(other => part.words.all(word => other.name.words.has(word)))
  })

  if is_shared_out { return false }
  names.employers.any(other => other.name.fit(label, rest) is some(fit) and fit.explains_all())
    or names.own.any(other => {
      fit = other.name.fit(label, rest) else return false
      fit.explains_all() and fit.is_whole and other.name.words != first.words
    })
}

// Whether the label has a title, or a word such as "Private", that's no part of any of these names.
pub fn is_for_a_person(label: Label, names: [KnownName]) -> Bool {
  if names.any(other => other.name.plain == label.plain) { return false }
  label.marks.any(mark => not names.any(other => mark.is_one_of(other.name.marks)))
}

// Takes `first` for the name that the label is addressed to, and lets a second explain the rest.
fn fit_as(first: KnownName, names: Names, written: Label, can_be_exact: Bool) -> ContactFit? {
  label = co.without_legal_form(written, first.name, names.all)
  fit = try first.name.fit(label, label.words)

  // Scraps of two of their own names don't add up to one.
  others = if fit.is_whole { names.all[..] } else { names.employers[..] }
  points = fit.points + second_name_points(label, others, fit.rest)
  is_sure = fit.is_whole and not fit.is_guess and is_rest_theirs(label, first.name, fit.rest, names)
  ContactFit {
    score: 100 * points / (Likeness.same.points * label.words.size),
    alias: first.alias,
    is_exact: can_be_exact and is_sure,
  }
}

// Returns none if the label has nothing of this contact's.
pub fn best_fit(contacts: [Contact], id: ContactId, written: Label) -> ContactFit? {
  claim if written.plain == plainly(contacts[id].name) {
    result is some(found) and found.is_exact and found.score == 100
  }

  claim if result is some(found) and found.is_exact and not contacts[id].is_person() {
    not is_for_a_person(written, known_names(contacts[id]))
  }

  contact = contacts[id]
  own = known_names(contact)

  // A name that's typed as it was entered is theirs, even if reading it leaves none of its words.
  if own.first_where(other => other.name.plain == written.plain) is some(same) {
    return ContactFit { score: 100, alias: same.alias, is_exact: true }
  }

  employers = if contact.employer() is some(at) { known_names(contacts[at]) } else { [] }
  can_be_exact = contact.is_person() or not is_for_a_person(written, own)
  names = Names { all: own + employers, own, employers }
  fits = names.own.filter_map(first => fit_as(first, names, written, can_be_exact))
  best = try fits.max_by(fit => (fit.score, fit.is_exact, fit.alias is none))

  // An exact name still counts when another of their names scores more.
  ContactFit { ..best, is_exact: fits.any(fit => fit.is_exact) }
}

// The score that the label would have for them if it weren't remembered.
pub fn score_by_name(known: Directory, id: ContactId, label: Label) -> Int? {
  if known.is_recipient(id) { best_fit(known.contacts, id, label)?.score } else { none }
}
