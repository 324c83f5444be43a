// The likely recipients of a label, from which the manager can pick.
import ../parts { ContactSearch, Who }
import ../rules/candidates { Candidate }
import ../rules/contacts { ContactId }
import ../rules/labels { Label }
import ../rules/matching { Finding, assess }
import ../store
import ../wording

const usual_rows = 4

pub fn finding_for(text: Str) -> Finding {
  assess(store.directory, Label.read(text, store.book.house_address))
}

// The first few are listed, and so is everyone who makes the Desk ask, however many there are.
pub fn shortlist(finding: Finding) -> List<Candidate> {
  ranked = finding.ranked
  first_few = min(ranked.size, usual_rows)
  ranked[..first_few] + ranked[first_few..].filter(other => finding.is_contender(other.id))
}

pub view Ranking(finding: Finding, selected: ContactId?, group: HtmlName, on.pick: ContactId?) {
  live listed = shortlist(finding)
  live recipients = store.directory.ids().filter(id => store.directory.is_recipient(id))

  <div class="ranking" role="radiogroup" aria-label="Recipient">
    <p class="finding" role="status">{wording.finding(finding.doubts)}</p>
    for found in @listed {
      <label class="candidate">
        <input
          type="radio"
          name={group}
          checked={selected == found.id}
          on.change={on.pick(found.id)}
        />
        <Who id={found.id}/>
        if found.is_remembered { <span class="badge">"Remembered label"</span> }
        if found.alias is some(alias) {
          <span class="badge">"{alias.kind.title}: {alias.name}"</span>
        }
        <span class="fit" data-tip="How much of the label this name accounts for">
          <span class="track"><span style.width="{found.score}%"></span></span>
          "{found.score}%"
        </span>
      </label>
    }
    if selected is some(id) and not @listed.any(found => found.id == id) {
      <label class="candidate">
        <input type="radio" name={group} checked={true}/><Who id={id}/>
      </label>
    }
    <div class="other-choices">
      <label class="candidate">
        <input type="radio" name={group} checked={selected is none} on.change={on.pick(none)}/>
        "Decide later"
      </label>
      <ContactSearch label="Someone else" among={@recipients} on.pick={on.pick(value)}/>
    </div>
  </div>
}
