// The likely recipients of a label, from which the manager can pick.
import ../parts { ContactSearch, Who }
import ../rules/contacts { ContactId }
import ../rules/labels { Label }
import ../rules/matching { Candidate, rank }
import ../store

const usual_rows = 4

pub fn read_label(text: Str) -> Label { Label.read(text, store.book.house_address) }

// The first few are listed, and so is everyone who makes the Desk ask by rivaling the best or by
// tying, however many there are.
pub fn shortlist(text: Str) -> List<Candidate> {
  ranked = rank(store.directory, read_label(text))
  first_few = min(ranked.size, usual_rows)
  ranked[..first_few] + ranked[first_few..].filter(other => {
    other.rivals(ranked[0]) or (ranked[0].doubt is some(:tie(leaders)) and leaders.has(other.id))
  })
}

fn finding(ranked: [Candidate]) -> Text {
  best = ranked.first() else return "Nobody in the register fits this label."
  tied = ranked.count(other => other.score == best.score)
  if tied > 1 { return "{tied} names fit equally, so the choice is yours." }
  if not best.is_exact { return "No exact match, so the choice is yours." }
  if ranked.any(other => other.rivals(best)) { return "It's close, so the choice is yours." }
  match best.doubt {
    some(:tie(leaders)) =>
      "{leaders.size} names fit this remembered label equally, so the choice is yours."
    some(:may_be_personal) => "It may be someone's own mail, so the choice is yours."
    none => "One clear match."
  }
}

pub view Ranking(
  ranked: List<Candidate>,
  selected: ContactId?,
  group: HtmlName,
  on.pick: ContactId?,
) {
  live recipients = store.directory.ids().filter(id => store.directory.is_recipient(id))

  <div class="ranking" role="radiogroup" aria-label="Recipient">
    <p class="finding" role="status">{finding(ranked)}</p>
    for found in ranked {
      <label class="candidate">
        <input
          type="radio"
          name={group}
          checked={selected == found.id}
          on.change={on.pick(found.id)}
        />
        <Who id={found.id}/>
        if found.is_remembered { <span class="badge">"Remembered label"</span> }
        if found.alias is some(alias) {
          <span class="badge">"{alias.kind.title}: {alias.name}"</span>
        }
        <span class="fit" data-tip="How much of the label this name accounts for">
          <span class="track"><span style.width="{found.score}%"></span></span>
          "{found.score}%"
        </span>
      </label>
    }
    if selected is some(id) and not ranked.any(found => found.id == id) {
      <label class="candidate">
        <input type="radio" name={group} checked={true}/><Who id={id}/>
      </label>
    }
    <div class="other-choices">
      <label class="candidate">
        <input type="radio" name={group} checked={selected is none} on.change={on.pick(none)}/>
        "Decide later"
      </label>
      <ContactSearch label="Someone else" among={@recipients} on.pick={on.pick(value)}/>
    </div>
  </div>
}
