// Ranks the likely recipients of a label. Each is scored by their names, unless the label is
// remembered for them.
import ./contacts { Alias, ContactId }
import ./directory { Directory }
import ./labels { Label }
import ./scoring { best_fit, score_by_name }

// `score`, `alias` and `is_exact` are those of their `best_fit`. A label that's remembered for them
// counts as their own name does.
pub data Candidate {
  key id: ContactId,
  score: Int,
  alias: Alias?,
  is_exact: Bool,
  is_remembered: Bool,
}

// Returns none if the label has nothing of this contact's.
pub fn candidate(known: Directory, id: ContactId, label: Label) -> Candidate? {
  claim if result is some(found) { found.id == id and known.is_recipient(id) }

  // A label counts as theirs if it's remembered for them, and only then is it said to be.
  spec is_theirs = known.labels.get(label.key) is some(kept) and kept.recipient == id
  claim (result is some(found) and found.is_remembered) == is_theirs
  claim if is_theirs {
    result is some(found) and found.is_exact and found.score == 100
  }

  // Any other is scored by its names alone.
  claim if not is_theirs { result?.score == score_by_name(known, id, label) }

  if not known.is_recipient(id) { return none }
  if known.remembered_for(label.key) == id {
    return Candidate { id, score: 100, alias: none, is_exact: true, is_remembered: true }
  }

  fit = try best_fit(known.contacts, id, label)
  Candidate { id, score: fit.score, alias: fit.alias, is_exact: fit.is_exact, is_remembered: false }
}

// Lists everyone that the label might be for, with the likeliest first.
pub fn rank(known: Directory, label: Label) -> List<Candidate> {
  claim every i in 1..result.size { result[i - 1].score >= result[i].score }
  claim every found in result { candidate(known, found.id, label) == found }
  claim every id in 0..known.contacts.size {
    if candidate(known, id, label) is some(found) { result.has(found) }
  }

  claim if known.labels.get(label.key) is some(kept) {
    any found in result { found.id == kept.recipient and found.is_exact }
  }

  var ranked = List<Candidate>()
  for id in 0..known.contacts.size {
    invariant every seen in 0..id {
      if candidate(known, seen, label) is some(found) { ranked.has(found) }
    }

    invariant if known.labels.get(label.key) is some(kept) and kept.recipient < id {
      any found in ranked { found.id == kept.recipient and found.is_exact }
    }

    if candidate(known, id, label) is some(found) { ranked.push(found) }
  }

  ranked.sort_by(found => (-found.score, not found.is_exact, not found.is_remembered))
  ranked
}

// Nobody's mail misses them because of the words in their name, or the building's address.
pub proof fn own_name_is_an_exact_match(known: Directory, id: ContactId, house_address: Str) {
  require known.is_recipient(id)

  claim if Label.read(known.contacts[id].name, house_address) returns label {
    if candidate(known, id, label) returns fit {
      fit is some(found) and found.is_exact and found.score == 100
    }
  }
}
