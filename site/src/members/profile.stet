// One contact's page.
import ../clock
import ../desk/tray { Tray }
import ../desk/verdict { Verdict }
import ../layout { Layout }
import ../parts { Who }
import ../pickup/pickup
import ../pins { pin }
import ../rules/contacts { Contact, ContactId }
import ../rules/status { waiting_for }
import ../store
import ../wording
import ./aliases { Aliases }
import ./collectors { Collectors }
import ./contact_form { ContactForm }
import ./details { Details, details_of }
import ./instructions { Addresses, Instructions }
import ./remembered { RememberedLabels }

pub view Profile(id: ContactId) at "/members/{id}" in Layout {
  if store.directory.contacts.get(id) is some(contact) {
    times_undone = pin(:contact(id)).times_undone
    <title>"{contact.name} · Mailroom"</title>
    <Heading key={times_undone} id={id} contact={contact}/>
    if contact.gets_mail() {
      <Sections key={times_undone} id={id} contact={contact}/>
    } else {
      <p class="empty">
        "To let this visitor collect someone's mail, name them on that person's page."
      </p>
    }
  } else {
    <title>"Not found · Mailroom"</title>
    <p class="empty">"There's nobody in the register at this address."</p>
  }
}

view Heading(id: ContactId, contact: Contact) {
  var is_editing = false

  <header>
    <hgroup>
      <h1>{contact.name}</h1>
      <p>{wording.affiliation(store.directory, id, clock.today)}</p>
      if contact.email is some(address) { <p id="email">{address}</p> }
    </hgroup>
    if contact.is_person() {
      <button on.click={pickup.open(person: id)}>"Start a pickup"</button>
    }
    <button on.click={@is_editing = true}>"Edit"</button>
  </header>
  if @is_editing {
    <ContactForm editing={id} initial={details_of(contact)} on.close={@is_editing = false}/>
  }
}

view Sections(id: ContactId, contact: Contact) {
  <div class="with-aside">
    <div class="stack">
      <section class="paper">
        <h2>"If a letter came today"</h2>
        <Verdict recipient={id} kind={:letter} received={clock.today}/>
      </section>
      <Aliases id={id} names={contact.aliases}/>
      <RememberedLabels id={id}/>
      <Instructions id={id} entries={contact.instructions}/>
      <Addresses id={id} entries={contact.addresses}/>
      <Collectors id={id} entries={contact.collectors}/>
    </div>
    <aside>
      <Membership id={id} contact={contact}/>
      <Tray
        id="waiting"
        title="Waiting"
        ids={waiting_for(store.book, id)}
        empty="No mail is waiting."
      />
      if not contact.is_person() { <Staff company={id}/> }
    </aside>
  </div>
}

view Membership(id: ContactId, contact: Contact) {
  membership = store.directory.membership(id)

  <section id="plan" class="paper">
    <h2>"{membership.plan.title} · Shelf {membership.shelf}"</h2>
    <p class="muted">{wording.terms(membership.plan)}</p>
    if contact.employer() is some(employer) {
      <p>"Through " <a href="/members/{employer}">{store.directory.name(employer)}</a></p>
    }
  </section>
}

view Staff(company: ContactId) {
  var is_adding = false

  <section id="staff" class="paper">
    <header>
      <h2>"Staff"</h2>
      <button class="small" on.click={@is_adding = true}>"Add staff"</button>
    </header>
    for id, contact in store.directory.contacts if contact.employer() == company key id {
      <a class="line" href="/members/{id}"><Who id={id}/></a>
    }
    <p class="muted">"Staff may collect the company's mail until their last day."</p>
  </section>
  if @is_adding {
    <ContactForm
      initial={Details { standing: :staff, employer: company }}
      on.close={@is_adding = false}
    />
  }
}
