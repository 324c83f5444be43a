// Decides whether a label's likeliest recipient is sure enough to assign unasked, and if not, why.
import ./candidates { Candidate, candidate, rank }
import ./contacts { ContactId }
import ./directory { Directory, differs_only_in }
import ./labels { Label }
import ./scoring { is_for_a_person, known_names, score_by_name }

// A match is only automatic if its score is at least this far ahead of every other.
const clear_lead = 20

// A reason why the Desk asks whom a label is for.
pub type Doubt =
  | nobody_fits
  | tie(count: Int)
  | no_exact_match
  | close(rivals: List<ContactId>)
  // The last two are for a remembered label, and go by the scores that it would otherwise have. If
  // both apply, only the tie is given.
  | tie_by_name(leaders: List<ContactId>)
  | may_be_personal

// What the Desk makes of a label. Its `doubts` are in the order above.
pub data Finding { ranked: List<Candidate>, doubts: List<Doubt> }

// `owner` is whom the label is remembered for.
fn doubt_about(known: Directory, owner: ContactId, label: Label) -> Doubt? {
  proved require owner < known.contacts.size
  claim (result is none)
    == (not is_tied(known, label) and not may_be_a_persons(known, owner, label))

  scores = known.ids().map(id => score_by_name(known, id, label))
  if scores.filter_map(score => score).max() is some(top) {
    leaders = known.ids().filter(id => scores[id] == top)
    if leaders.size > 1 {
      prove leaders[0] != leaders[1] and scores[leaders[0]] == top and scores[leaders[1]] == top
      prove is_tied(known, label)
      return :tie_by_name(leaders)
    }
  }

  if known.contacts[owner].is_person() { return none }
  is_matched_by_a_person = known.people().any(id => {
    scores[id] is some(score) and score >= (scores[owner] else score)
  })

  is_marked = is_for_a_person(label, known_names(known.contacts[owner]))
  if is_matched_by_a_person or is_marked { :may_be_personal } else { none }
}

// Whether this one comes too close to the best for the desk to choose between them. An exact match
// always does: "J Smith" scores less for John Smith than for J. Smith, and may be for either.
fn is_rival(other: Candidate, best: Candidate) -> Bool {
  other.id != best.id and (other.is_exact or other.score + clear_lead > best.score)
}

// This is the one place that decides whether the Desk asks, and why.
pub fn assess(known: Directory, label: Label) -> Finding {
  // Only a remembered label is doubted for its names, and it is whenever they leave a doubt.
  claim if result.ranked.first() is some(first) {
    (any doubt in result.doubts { doubt is :tie_by_name(_) | :may_be_personal })
      == (first.is_remembered
        and (is_tied(known, label) or may_be_a_persons(known, first.id, label)))
  }

  ranked = rank(known, label)
  best = ranked.first() else return Finding { ranked, doubts: [:nobody_fits] }
  rivals = ranked.filter(other => is_rival(other, best))
  equals = rivals.count(other => other.score == best.score)
  var doubts = List<Doubt>()
  if equals > 0 { doubts.push(:tie(equals + 1)) }
  if not best.is_exact { doubts.push(:no_exact_match) }
  if not rivals.is_empty() { doubts.push(:close(rivals.map(other => other.id))) }
  if best.is_remembered and doubt_about(known, best.id, label) is some(doubt) { doubts.push(doubt) }
  Finding { ranked, doubts }
}

// Returns none if the Desk has to ask.
pub fn Finding.recipient(self) -> ContactId? {
  if @doubts.is_empty() { @ranked.first()?.id } else { none }
}

// Whether they're one of those who make the Desk ask, by coming close to the best or by tying.
pub fn Finding.is_contender(self, id: ContactId) -> Bool {
  @doubts.any(doubt => doubt is :close(others) | :tie_by_name(others) and others.has(id))
}

// The label fits this contact better than it fits anyone else in the directory. Whatever the scores
// are, that isn't so if it's also an exact match for someone else.
pub spec fn is_sole_best_fit(known: Directory, id: ContactId, label: Label) -> Bool {
  candidate(known, id, label) is some(best) and every other in 0..known.contacts.size {
    if other != id and candidate(known, other, label) is some(rival) {
      rival.score < best.score and not rival.is_exact
    }
  }
}

// The label's names fit two recipients equally, and nobody better.
pub spec fn is_tied(known: Directory, label: Label) -> Bool {
  count = known.contacts.size
  any first in 0..count {
    score_by_name(known, first, label) is some(top)
      and (any second in 0..count {
        second != first and score_by_name(known, second, label) == top
      })
      and every other in 0..count { (score_by_name(known, other, label) else top) <= top }
  }
}

// They're a company, whose staff could collect the mail, though it may be meant for one person.
pub spec fn may_be_a_persons(known: Directory, id: ContactId, label: Label) -> Bool {
  company = known.contacts.get(id) else return false
  is_matched_by_a_person = any other, person in known.contacts {
    person.is_person()
      and score_by_name(known, other, label) is some(score)
      and score >= (score_by_name(known, id, label) else score)
  }

  not company.is_person()
    and (is_matched_by_a_person or is_for_a_person(label, known_names(company)))
}

// The README's terms for an automatic match. The lead is written out, so that it checks
// `clear_lead`.
pub spec fn is_clear_match(known: Directory, id: ContactId, label: Label) -> Bool {
  best = candidate(known, id, label) else return false
  if is_tied(known, label) or may_be_a_persons(known, id, label) { return false }
  best.is_exact and every other in 0..known.contacts.size {
    if other != id and candidate(known, other, label) is some(rival) {
      best.score - rival.score >= 20 and not rival.is_exact
    }
  }
}

pub fn automatic_match(known: Directory, label: Label) -> ContactId? {
  // A label that fits two contacts equally is never assigned automatically.
  claim if result is some(id) {
    is_sole_best_fit(known, id, label) and known.is_recipient(id)
  }

  // That goes by their names, so remembering it settles nothing, and gives no company a person's
  // mail.
  claim if result is not none { not is_tied(known, label) }
  claim if result is some(id) { not may_be_a_persons(known, id, label) }

  // Nor is a near tie, a guess, or a label with a stranger's name on it. Any other match is.
  claim if result is some(id) { is_clear_match(known, id, label) }
  claim every id in 0..known.contacts.size {
    if is_clear_match(known, id, label) { result == id }
  }

  // Nobody else is ever picked for a label that's remembered.
  claim if result is some(id) and known.labels.get(label.key) is some(kept) { id == kept.recipient }

  assess(known, label).recipient()
}

// Remembering, moving or removing one label changes no other label's match.
pub proof fn other_labels_match_alike(
  known: Directory,
  was: Directory,
  changed: Str,
  label: Label,
) {
  require differs_only_in(known, was, changed) and label.key != changed

  claim every id in 0..known.contacts.size {
    candidate(known, id, label) == candidate(was, id, label)
      and doubt_about(known, id, label) == doubt_about(was, id, label)
  }

  claim if automatic_match(known, label) returns now {
    if automatic_match(was, label) returns before { now == before }
  }
}
