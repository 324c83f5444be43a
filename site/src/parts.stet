// Small views that several screens share.
import avatar { Avatar }
import icons { Icon }
import text_search
import widgets/combobox { Combobox }
import ./clock
import ./rules/contacts { ContactId }
import ./rules/items { ItemId }
import ./rules/plans { Kind }
import ./rules/status { Status }
import ./store
import ./wording

const most_options = 50

pub view KindIcon(kind: Kind) {
  match kind {
    :letter => <Icon name={icons.mail}/>
    :packet => <Icon name={icons.mails}/>
    :parcel => <Icon name={icons.package}/>
  }
}

// A contact's name, with enough beside it to tell them from a namesake.
pub view Who(id: ContactId) {
  contact = store.directory.contacts.get(id) else return

  <span class="who">
    <Avatar name={contact.name} class.company={not contact.is_person()}/>
    <span>
      <b>{contact.name}</b>
      <small>{wording.affiliation(store.directory, id, clock.today)}</small>
    </span>
  </span>
}

// Finds one of `among` by any of their names.
pub view ContactSearch(
  label: Str,
  among: List<ContactId>,
  has_focus: Bool = false,
  on.pick: ContactId,
) {
  var typed = ""
  live found = among.filter(id => answers_to(id, @typed.trim()))

  // Enter here only picks a name, and never sends the form around it.
  <div class="search" on.keydown.enter={event.prevent_default()}>
    <Combobox
      aria-label={label}
      placeholder="{label}…"
      autofocus={has_focus}
      mode={:auto_highlight}
      text={@typed}
      options={@found[..min(@found.size, most_options)]}
      on.input={@typed = value}
      on.pick={
        @typed = ""
        on.pick(value)
      }
    >
      view row(id) { <Who id={id}/> }
    </Combobox>
  </div>
}

fn answers_to(id: ContactId, typed: Str) -> Bool {
  contact = store.directory.contacts.get(id) else return false
  text_search.contains(contact.name, typed)
    or contact.aliases.any(alias => text_search.contains(alias.name, typed))
}

table tone(status: Status) -> Literal {
  :overdue                  => "danger"
  :due_soon                 => "warning"
  :held                     => "success"
  :to_forward or :to_return => "primary"
  :unsorted or :collected or :forwarded or :returned => ""
}

pub view StatusBadge(status: Status) { <span class="badge {tone(status)}">{status.title}</span> }

// An item, as someone would recognize it on the shelf.
pub view ItemLine(id: ItemId) {
  item = store.book.items.get(id) else return
  from = if item.sender.is_empty() { "" } else { " from {item.sender}" }

  <span class="item">
    <KindIcon kind={item.kind}/>
    <span>
      <b>{item.label}</b>
      <small>"No. {id + 1} · {item.kind.title}{from}"</small>
    </span>
  </span>
}

// The second click of a double click is ignored, since by then the next row is under the pointer.
pub view RemoveButton(name: Str, verb: Str = "Remove", on.remove) {
  <button
    class="ghost icon small"
    aria-label="{verb} {name}"
    on.click={if event.click_count < 2 { on.remove() }}
  >
    <Icon name={icons.x}/>
  </button>
}
