// The dialog that adds a contact, or edits one's details.
import router
import widgets/dialog { AlertDialog }
import ../pins { Pin, pin_contact }
import ../rules/contacts { Contact, ContactId }
import ../rules/plans { Plan }
import ../rules/refusals { Refusal }
import ../store
import ../wording
import ./details { Details, Standing, details_of }

fn add(contact: Contact) -> Bool {
  is_added = store.change((edit book, _) => {
    _ = book.add_contact(copy contact)
    "Added {contact.name}."
  })

  if is_added { router.push("/members/{store.directory.contacts.size - 1}") }
  is_added
}

// The form writes all of its fields, so it would undo whatever has changed since it opened.
fn update(id: ContactId, opened_with: Details, edited: Contact) -> Bool {
  store.change_contact(id, "Saved {edited.name}.", (edit contact) => {
    if details_of(contact) != opened_with { fail Refusal.contact_changed }
    contact = Contact {
      ..contact,
      name: edited.name,
      role: edited.role,
      email: edited.email,
      last_day: edited.last_day,
    }
  })
}

pub view ContactForm(editing: ContactId? = none, initial: Details = Details {}, on.close) {
  var opened_with: Details = initial
  var draft: Details = initial
  var employer: Pin? = pin_contact(initial.employer)
  live entered: Contact? = (Details { ..@draft, employer: @employer?.id() }).contact()
  live standings: List<Standing> = if editing is none {
    Standing.all
  } else {
    initial.standing.alternatives()
  }

  live heading = if editing is none { "Add to the register" } else { "Edit details" }

  fn save() {
    contact = copy @entered else return
    is_saved = if editing is some(id) {
      update(id, copy @opened_with, contact)
    } else {
      add(contact)
    }

    if is_saved { on.close() }
  }

  <AlertDialog aria-label={@heading} on.close={on.close()}>
    <h2>{@heading}</h2>
    <form on.submit={save()}>
      <label>"Name" <input autofocus autocomplete="off" value={edit @draft.name}/></label>
      <label>
        "Who they are"
        <select value={edit @draft.standing}>
          for standing in @standings { <option value={standing.name}>{standing.title}</option> }
        </select>
      </label>
      match @draft.standing {
        :company | :individual => <MembershipFields
          plan={edit @draft.plan}
          shelf={edit @draft.shelf}
        />
        :staff => <EmployerField employer={edit @employer}/>
        :visitor => <p class="muted">
          "A visitor can be named as a collector, and gets no mail here."
        </p>
      }
      if @draft.standing != :visitor {
        <label>
          "Email address, if they have one"
          <input
            inputmode="email"
            autocomplete="off"
            spellcheck="false"
            aria-invalid={@draft.has_bad_email()}
            value={edit @draft.email}
          />
        </label>
        if @draft.has_bad_email() {
          <p class="danger" role="status">
            "An address needs one @ with text on both sides, and no spaces, commas or semicolons."
          </p>
        }
        <label>
          "Last day, if they're leaving" <input type="date" value={edit @draft.last_day}/>
        </label>
      }
      <footer>
        <button type="button" on.click={on.close()}>"Cancel"</button>
        <button class="primary" disabled={@entered is none}>"Save"</button>
      </footer>
    </form>
  </AlertDialog>
}

view MembershipFields(edit plan: Plan, edit shelf: Text) {
  <label>
    "Plan"
    <select aria-label="Plan" value={edit @plan}>
      for option in Plan.all { <option value={option.name}>{option.title}</option> }
    </select>
    <small>{wording.terms(@plan)}</small>
  </label>
  <label>"Shelf" <input autocomplete="off" placeholder="Such as C1" value={edit @shelf}/></label>
}

view EmployerField(edit employer: Pin?) {
  <label>
    "Company"
    <select value={@employer?.id()} on.change={@employer = pin_contact(value)}>
      <option value="">"Choose a company"</option>
      for id, contact in store.directory.contacts if not contact.is_person() key id {
        <option value="{id}">{contact.name}</option>
      }
    </select>
  </label>
}
