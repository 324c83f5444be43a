// A contact's dated instructions to hold, forward or return their mail, and the addresses that it's
// forwarded to.
import ../rules/contacts { ContactId, Instruction }
import ../rules/dated { Dated, withdraw }
import ../rules/refusals { Refusal }
import ../store
import ./schedule { EntryForm, Schedule }

type Entry = instruction(Dated<Instruction>) | address(Dated<Text>)

fn Entry.noun(self) -> Str {
  match self {
    :instruction(_) => "instruction"
    :address(_) => "address"
  }
}

fn add(id: ContactId, entry: Entry) -> Bool {
  store.change_contact(id, "Added the {entry.noun()}.", (edit it) => match entry {
    :instruction(dated) => it.instructions.push(copy dated)
    :address(dated) => it.addresses.push(copy dated)
  })
}

fn remove(id: ContactId, at: Size, shown: Entry) {
  store.change_contact(id, "Removed the {shown.noun()}.", (edit it) => {
    was_there = match shown {
      :instruction(dated) => withdraw(edit it.instructions, at, dated)
      :address(dated) => withdraw(edit it.addresses, at, dated)
    }

    if not was_there { fail Refusal.contact_changed }
  })
}

pub view Instructions(id: ContactId, entries: List<Dated<Instruction>>) {
  var is_adding = false
  var instruction = Instruction.hold

  <Schedule
    id="instructions"
    heading="Instructions"
    button="Add instruction"
    empty="They've given no instructions of their own."
    entries={entries}
    title={asked => asked.title}
    on.add={@is_adding = true}
    on.remove={remove(id, value, :instruction(entries[value]))}
  />
  if @is_adding {
    <EntryForm
      heading="New instruction"
      on.save={@is_adding = not add(id, :instruction(Dated { period: value, value: @instruction }))}
      on.close={@is_adding = false}
    >
      <label>
        "What to do with their mail"
        <select value={edit @instruction}>
          for option in Instruction.all { <option value={option.name}>{option.title}</option> }
        </select>
      </label>
    </EntryForm>
  }
}

pub view Addresses(id: ContactId, entries: List<Dated<Text>>) {
  var is_adding = false
  var address = ""

  <Schedule
    id="addresses"
    heading="Forwarding addresses"
    button="Add address"
    empty="Nothing can be forwarded without one."
    entries={entries}
    title={written => written}
    on.add={(@is_adding, @address) = (true, "")}
    on.remove={remove(id, value, :address(entries[value]))}
  />
  if @is_adding {
    <EntryForm
      heading="New forwarding address"
      is_ready={not @address.is_blank()}
      on.save={@is_adding = not add(id, :address(Dated { period: value, value: @address.trim() }))}
      on.close={@is_adding = false}
    >
      <label>
        "Address"
        <input
          autocomplete="off"
          placeholder="With commas between its lines"
          value={edit @address}
        />
      </label>
    </EntryForm>
  }
}
