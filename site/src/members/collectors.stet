// The people that a contact has named to collect their mail.
import ../parts { ContactSearch, Who }
import ../pins { Pin, pin_contact }
import ../rules/contacts { Contact, ContactId }
import ../rules/dated { Dated, Period }
import ../rules/refusals { Refusal }
import ../store
import ./schedule { EntryForm, Schedule }

// If nobody in the register was chosen, a new visitor is added in the same change.
fn add(id: ContactId, chosen: ContactId?, visitor: Str, period: Period) -> Bool {
  store.change((edit book, _) => {
    var owner: Contact = book.directory.contacts.get(id) else fail Refusal.unknown_contact
    collector = chosen else book.add_contact(Contact { name: visitor, role: :visitor })
    owner.collectors.push(Dated { period, value: collector })
    book.update_contact(id, owner)
    "Named {book.directory.name(collector)} as a collector."
  })
}

fn remove(id: ContactId, entry: Dated<ContactId>) {
  store.change_contact(id, "Removed the collector.", (edit it) => {
    it.collectors.retain(other => other != entry)
  })
}

pub view Collectors(id: ContactId, entries: List<Dated<ContactId>>) {
  var is_adding = false

  <Schedule
    id="collectors"
    heading="Named collectors"
    button="Add collector"
    empty="They haven't named anyone to collect for them."
    entries={entries}
    title={collector => store.directory.name(collector)}
    can_all_apply={true}
    on.add={@is_adding = true}
    on.remove={remove(id, entries[value])}
  />
  if @is_adding { <CollectorForm id={id} on.close={@is_adding = false}/> }
}

view CollectorForm(id: ContactId, on.close) {
  var picked: Pin? = none
  var visitor = ""
  live chosen: ContactId? = @picked?.id()
  live others = store.directory.people().filter(other => other != id)

  <EntryForm
    heading="New collector"
    is_ready={@chosen is not none or not @visitor.is_blank()}
    on.save={if add(id, @chosen, Text(@visitor.trim()), value) { on.close() }}
    on.close={on.close()}
  >
    if @chosen is some(person) {
      <div class="entry">
        <Who id={person}/>
        <button type="button" class="small" on.click={@picked = none}>"Change person"</button>
      </div>
    } else {
      <ContactSearch
        label="Someone in the register"
        among={@others}
        on.pick={@picked = pin_contact(value)}
      />
      <label>"Or a new visitor's name" <input autocomplete="off" value={edit @visitor}/></label>
    }
  </EntryForm>
}
