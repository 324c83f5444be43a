// A contact's dated instructions and forwarding addresses.
import ../clock
import ../rules/contacts { ContactId, Instruction }
import ../rules/dated { Dated, position_in_force, withdraw }
import ../rules/refusals { Refusal }
import ../store
import ./schedule { Entry, EntryForm }

fn add_instruction(id: ContactId, entry: Dated<Instruction>) -> Bool {
  store.change_contact(id, "Added the instruction.", (edit it) => it.instructions.push(copy entry))
}

fn remove_instruction(id: ContactId, at: Size, entry: Dated<Instruction>) {
  store.change_contact(id, "Removed the instruction.", (edit it) => {
    if not withdraw(edit it.instructions, at, entry) { fail Refusal.contact_changed }
  })
}

fn add_address(id: ContactId, entry: Dated<Text>) -> Bool {
  store.change_contact(id, "Added the address.", (edit it) => it.addresses.push(copy entry))
}

fn remove_address(id: ContactId, at: Size, entry: Dated<Text>) {
  store.change_contact(id, "Removed the address.", (edit it) => {
    if not withdraw(edit it.addresses, at, entry) { fail Refusal.contact_changed }
  })
}

pub view Instructions(id: ContactId, entries: List<Dated<Instruction>>) {
  var is_adding = false
  var instruction = Instruction.hold
  live current = position_in_force(entries, clock.today)

  <section id="instructions" class="paper">
    <header>
      <h2>"Instructions"</h2>
      <button class="small" on.click={@is_adding = true}>"Add instruction"</button>
    </header>
    if entries.is_empty() {
      <p class="muted">"They've given no instructions of their own."</p>
    }
    for at, entry in entries key at {
      <Entry
        title={entry.value.title}
        period={entry.period}
        is_in_force={@current == at}
        on.remove={remove_instruction(id, at, entry)}
      />
    }
  </section>
  if @is_adding {
    <EntryForm
      heading="New instruction"
      is_ready={true}
      on.save={
        if add_instruction(id, Dated { period: value, value: @instruction }) { @is_adding = false }
      }
      on.close={@is_adding = false}
    >
      <label>
        "What to do with their mail"
        <select value={edit @instruction}>
          for option in Instruction.all { <option value={option.name}>{option.title}</option> }
        </select>
      </label>
    </EntryForm>
  }
}

pub view Addresses(id: ContactId, entries: List<Dated<Text>>) {
  var is_adding = false
  var address = ""
  live current = position_in_force(entries, clock.today)

  <section id="addresses" class="paper">
    <header>
      <h2>"Forwarding addresses"</h2>
      <button class="small" on.click={(@is_adding, @address) = (true, "")}>"Add address"</button>
    </header>
    if entries.is_empty() { <p class="muted">"Nothing can be forwarded without one."</p> }
    for at, entry in entries key at {
      <Entry
        title={entry.value}
        period={entry.period}
        is_in_force={@current == at}
        on.remove={remove_address(id, at, entry)}
      />
    }
  </section>
  if @is_adding {
    <EntryForm
      heading="New forwarding address"
      is_ready={not @address.is_blank()}
      on.save={
        if add_address(id, Dated { period: value, value: @address.trim() }) { @is_adding = false }
      }
      on.close={@is_adding = false}
    >
      <label>
        "Address"
        <input
          autocomplete="off"
          placeholder="With commas between its lines"
          value={edit @address}
        />
      </label>
    </EntryForm>
  }
}
