// Ranks the likely recipients of a label, and says when one is sure enough to assign unasked.
import ./contacts { Alias, Contact, ContactId }
import ./directory { Directory, differs_only_in }
import ./labels { Label, plainly, surname_in }
import ./names { Likeness, Name }

// A match is only automatic if its score is at least this far ahead of every other.
const clear_lead = 20

// A reason why the Desk asks whom a label is for.
pub type Doubt =
  | nobody_fits
  | tie(count: Int)
  | no_exact_match
  | close(rivals: List<ContactId>)
  // The last two are for a remembered label, and go by the scores that it would otherwise have.
  | tie_by_name(leaders: List<ContactId>)
  | may_be_personal

// What the Desk makes of a label. `doubts` has each reason that applies, in the order above.
pub data Finding { ranked: List<Candidate>, doubts: List<Doubt> }

// `score` is the percentage of the label that this contact accounts for. It ignores the rest of
// their name, so "Northlight" fits Northlight Films and Northlight Capital Partners equally.
// `is_exact` says that the label has a whole name of theirs, spelled right, and nothing else. A
// label that's remembered for them counts as such a name.
pub data Candidate {
  key id: ContactId,
  score: Int,
  alias: Alias?,
  is_exact: Bool,
  is_remembered: Bool = false,
}

data KnownName { name: Name, alias: Alias? }

// A person's nickname is tried both by itself and with each surname that they've had.
fn known_names(contact: Contact) -> List<KnownName> {
  claim result.size > 0 and result[0].name.plain == plainly(contact.name)

  var known: List<KnownName> = [
    KnownName { name: Name(contact.name, contact.is_person()), alias: none },
  ]
  for alias in contact.aliases {
    is_personal = contact.is_person() and alias.kind != :trading
    known.push(KnownName { name: Name(alias.name, is_personal), alias })
    if not is_personal or alias.kind != :nickname { continue }
    for full_name in [contact.name] + contact.past_names() {
      if surname_in(full_name) is some(surname) {
        known.push(KnownName { name: Name("{alias.name} {surname}", true), alias })
      }
    }
  }

  known
}

// A label often has a second name, such as the employer's. Returns the points that the best of
// these earns, which are halved if it's only partly there.
fn second_name_points(label: Label, others: [KnownName], words: [Text]) -> Int {
  earned = others.filter_map(other => {
    fit = try other.name.fit(label, words)
    points: Int = if fit.is_whole { fit.points } else { fit.points / 2 }
    some(points)
  })

  earned.max() else 0
}

// Whether the words that `first` left over are surely a second name of the same contact's, and not
// somebody else. That takes their employer's name, or the whole of a different one of their own.
fn is_rest_theirs(
  label: Label,
  first: Name,
  rest: [Text],
  own: [KnownName],
  employers: [KnownName],
) -> Bool {
  // "Sam & Co" is a business that Sam may have nothing to do with.
  if rest.is_empty() { return not (first.is_personal and label.says("and co")) }

  // "Sam Taylor" is likelier to be a stranger than Sam of Taylor & Co.
  if label.words.size == 2 { return false }

  // And "Anna Smith-Jones" isn't Anna Smith of Jones & Co.
  is_shared_out = label.hyphenated.any(part => {
    not (own + employers).any(other => part.words.all(word => other.name.words.has(word)))
  })

  if is_shared_out { return false }
  employers.any(other => other.name.fit(label, rest) is some(fit) and fit.explains_all())
    or own.any(other => {
      fit = other.name.fit(label, rest) else return false
      fit.explains_all() and fit.is_whole and other.name.words != first.words
    })
}

// A bare "Co" is a legal form after a word of one of their businesses, unless `first` takes that
// word for a person's name. So it is in "Fernwood Co", but not in "Sam Co".
fn without_legal_form(label: Label, first: Name, names: [KnownName]) -> Label {
  at = label.words.find("co") else return label
  businesses = names.filter(other => not other.name.is_personal and not other.name.words.has("co"))
  is_legal_form = businesses.flat_map(other => other.name.words).any(word => {
    taken = if first.is_personal { first.words.count(other => other == word) } else { 0 }
    label.says("{word} co") and label.words.count(other => other == word) > taken
  })

  if not is_legal_form { return label }
  Label { ..label, words: label.words[..at] + label.words[at + 1..] }
}

// Whether the label has a title, or a word such as "Private", that's no part of any of these names.
fn is_for_a_person(label: Label, names: [KnownName]) -> Bool {
  if names.any(other => other.name.plain == label.plain) { return false }
  label.marks.any(mark => not names.any(other => mark.is_one_of(other.name.marks)))
}

fn best_fit(contacts: [Contact], id: ContactId, written: Label) -> Candidate? {
  claim if written.plain == plainly(contacts[id].name) {
    result is some(found) and found.is_exact and found.score == 100
  }

  claim if result is some(found) and found.is_exact and not contacts[id].is_person() {
    not is_for_a_person(written, known_names(contacts[id]))
  }

  contact = contacts[id]
  own = known_names(contact)

  // A name that's typed as it was entered is theirs, even if reading it leaves none of its words.
  if own.first_where(other => other.name.plain == written.plain) is some(same) {
    return Candidate { id, score: 100, alias: same.alias, is_exact: true }
  }

  employers = if contact.employer() is some(at) { known_names(contacts[at]) } else { [] }
  all_names = own + employers
  is_right_sort = contact.is_person() or not is_for_a_person(written, own)
  fits = own.filter_map(first => {
    label = without_legal_form(written, first.name, all_names)
    fit = try first.name.fit(label, label.words)

    // Scraps of two of their own names don't add up to one.
    others = if fit.is_whole { all_names[..] } else { employers[..] }
    extra_points = second_name_points(label, others, fit.rest)
    is_rest_explained = is_rest_theirs(label, first.name, fit.rest, own, employers)
    some(Candidate {
      id,
      score: 100 * (fit.points + extra_points) / (Likeness.same.points * label.words.size),
      alias: first.alias,
      is_exact: fit.is_whole and not fit.is_guess and is_rest_explained and is_right_sort,
    })
  })

  best = try fits.max_by(fit => (fit.score, fit.is_exact, fit.alias is none))

  // An exact name still counts when another of their names scores more.
  Candidate { ..best, is_exact: fits.any(fit => fit.is_exact) }
}

// The score that the label would have for them if it weren't remembered.
fn score_by_name(known: Directory, id: ContactId, label: Label) -> Int? {
  if known.is_recipient(id) { best_fit(known.contacts, id, label)?.score } else { none }
}

// `owner` is whom the label is remembered for.
fn doubt_about(known: Directory, owner: ContactId, label: Label) -> Doubt? {
  proved require owner < known.contacts.size
  claim (result is none)
    == (not is_tied(known, label) and not may_be_a_persons(known, owner, label))

  scores = known.ids().map(id => score_by_name(known, id, label))
  if scores.filter_map(score => score).max() is some(top) {
    leaders = known.ids().filter(id => scores[id] == top)
    if leaders.size > 1 {
      prove leaders[0] != leaders[1] and scores[leaders[0]] == top and scores[leaders[1]] == top
      prove is_tied(known, label)
      return :tie_by_name(leaders)
    }
  }

  if known.contacts[owner].is_person() { return none }
  is_matched_by_a_person = known.people().any(id => {
    scores[id] is some(score) and score >= (scores[owner] else score)
  })

  is_marked = is_for_a_person(label, known_names(known.contacts[owner]))
  if is_matched_by_a_person or is_marked { :may_be_personal } else { none }
}

// Returns none if the label has nothing of this contact's.
pub fn candidate(known: Directory, id: ContactId, label: Label) -> Candidate? {
  claim if result is some(found) { found.id == id and known.is_recipient(id) }

  // A label counts as theirs if it's remembered for them, and only then is it said to be.
  spec is_theirs = known.labels.get(label.whole) is some(kept) and kept.recipient == id
  claim (result is some(found) and found.is_remembered) == is_theirs
  claim if is_theirs {
    result is some(found) and found.is_exact and found.score == 100
  }

  // Any other is scored by its names alone.
  claim if not is_theirs { result?.score == score_by_name(known, id, label) }

  if not known.is_recipient(id) { return none }
  if known.remembered_for(label.whole) == id {
    return Candidate { id, score: 100, alias: none, is_exact: true, is_remembered: true }
  }

  Candidate { ..try best_fit(known.contacts, id, label), id, is_remembered: false }
}

// Lists everyone that the label might be for, with the likeliest first.
pub fn rank(known: Directory, label: Label) -> List<Candidate> {
  claim every i in 1..result.size { result[i - 1].score >= result[i].score }
  claim every found in result { candidate(known, found.id, label) == found }
  claim every id in 0..known.contacts.size {
    if candidate(known, id, label) is some(found) { result.has(found) }
  }

  claim if known.labels.get(label.whole) is some(kept) {
    any found in result { found.id == kept.recipient and found.is_exact }
  }

  var ranked = List<Candidate>()
  for id in 0..known.contacts.size {
    invariant every seen in 0..id {
      if candidate(known, seen, label) is some(found) { ranked.has(found) }
    }

    invariant if known.labels.get(label.whole) is some(kept) and kept.recipient < id {
      any found in ranked { found.id == kept.recipient and found.is_exact }
    }

    if candidate(known, id, label) is some(found) { ranked.push(found) }
  }

  ranked.sort_by(found => (-found.score, not found.is_exact, not found.is_remembered))
  ranked
}

// Whether this one comes too close to the best for the desk to choose between them. An exact match
// always does: "J Smith" scores less for John Smith than for J. Smith, and may be for either.
fn Candidate.rivals(self, best: Candidate) -> Bool {
  @id != best.id and (@is_exact or @score + clear_lead > best.score)
}

// This is the one place that decides whether the Desk asks, and why.
pub fn assess(known: Directory, label: Label) -> Finding {
  ranked = rank(known, label)
  best = ranked.first() else return Finding { ranked, doubts: [:nobody_fits] }
  rivals = ranked.filter(other => other.rivals(best))
  equals = rivals.count(other => other.score == best.score)
  var doubts = List<Doubt>()
  if equals > 0 { doubts.push(:tie(equals + 1)) }
  if not best.is_exact { doubts.push(:no_exact_match) }
  if not rivals.is_empty() { doubts.push(:close(rivals.map(other => other.id))) }
  if best.is_remembered and doubt_about(known, best.id, label) is some(doubt) { doubts.push(doubt) }
  Finding { ranked, doubts }
}

// Returns none if the Desk has to ask.
pub fn Finding.recipient(self) -> ContactId? {
  if @doubts.is_empty() { @ranked.first()?.id } else { none }
}

// Whether they're one of those who make the Desk ask, by coming close to the best or by tying.
pub fn Finding.is_contender(self, id: ContactId) -> Bool {
  @doubts.any(doubt => doubt is :close(others) | :tie_by_name(others) and others.has(id))
}

// The label fits this contact better than it fits anyone else in the directory. Whatever the scores
// are, that isn't so if it's also an exact match for someone else.
pub spec fn is_sole_best_fit(known: Directory, id: ContactId, label: Label) -> Bool {
  candidate(known, id, label) is some(best) and every other in 0..known.contacts.size {
    if other != id and candidate(known, other, label) is some(rival) {
      rival.score < best.score and not rival.is_exact
    }
  }
}

// The label's names fit two recipients equally, and nobody better.
pub spec fn is_tied(known: Directory, label: Label) -> Bool {
  count = known.contacts.size
  any first in 0..count {
    score_by_name(known, first, label) is some(top)
      and (any second in 0..count {
        second != first and score_by_name(known, second, label) == top
      })
      and every other in 0..count { (score_by_name(known, other, label) else top) <= top }
  }
}

// They're a company, whose staff could collect the mail, though it may be meant for one person.
pub spec fn may_be_a_persons(known: Directory, id: ContactId, label: Label) -> Bool {
  company = known.contacts.get(id) else return false
  is_matched_by_a_person = any other, person in known.contacts {
    person.is_person()
      and score_by_name(known, other, label) is some(score)
      and score >= (score_by_name(known, id, label) else score)
  }

  not company.is_person()
    and (is_matched_by_a_person or is_for_a_person(label, known_names(company)))
}

// The README's terms for an automatic match. The lead is written out, so that it checks
// `clear_lead`.
pub spec fn is_clear_match(known: Directory, id: ContactId, label: Label) -> Bool {
  best = candidate(known, id, label) else return false
  if is_tied(known, label) or may_be_a_persons(known, id, label) { return false }
  best.is_exact and every other in 0..known.contacts.size {
    if other != id and candidate(known, other, label) is some(rival) {
      best.score - rival.score >= 20 and not rival.is_exact
    }
  }
}

pub fn automatic_match(known: Directory, label: Label) -> ContactId? {
  // A label that fits two contacts equally is never assigned automatically.
  claim if result is some(id) {
    is_sole_best_fit(known, id, label) and known.is_recipient(id)
  }

  // That goes by their names, so remembering it settles nothing, and gives no company a person's
  // mail.
  claim if result is not none { not is_tied(known, label) }
  claim if result is some(id) { not may_be_a_persons(known, id, label) }

  // Nor is a near tie, a guess, or a label with a stranger's name on it. Any other match is.
  claim if result is some(id) { is_clear_match(known, id, label) }
  claim every id in 0..known.contacts.size {
    if is_clear_match(known, id, label) { result == id }
  }

  // Nobody else is ever picked for a label that's remembered.
  claim if result is some(id) and known.labels.get(label.whole) is some(kept) {
    id == kept.recipient
  }

  assess(known, label).recipient()
}

// Nobody's mail misses them because of the words in their name, or the building's address.
pub proof fn own_name_is_an_exact_match(known: Directory, id: ContactId, house_address: Str) {
  require known.is_recipient(id)

  claim if Label.read(known.contacts[id].name, house_address) returns label {
    if candidate(known, id, label) returns fit {
      fit is some(found) and found.is_exact and found.score == 100
    }
  }
}

// Remembering, moving or removing one label changes no other label's match.
pub proof fn other_labels_match_alike(
  known: Directory,
  was: Directory,
  changed: Str,
  label: Label,
) {
  require differs_only_in(known, was, changed) and label.whole != changed

  claim every id in 0..known.contacts.size {
    candidate(known, id, label) == candidate(was, id, label)
  }

  claim if automatic_match(known, label) returns now {
    if automatic_match(was, label) returns before { now == before }
  }
}
