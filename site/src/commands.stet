// Keyboard shortcuts, and the palette that also finds anyone in the directory.
import router
import widgets/shortcuts { Command }
import ./clock
import ./pickup/pickup
import ./rules/contacts { ContactId }
import ./store
import ./wording

type Target =
  | desk
  | shelves
  | overdue
  | messages
  | outgoing
  | members
  | pickup
  | palette
  | contact(ContactId)

const with_keys: List<Command<Target>> = [
  Command { id: :desk, label: "Log an item", keys: "n" },
  Command { id: :pickup, label: "Start a pickup", keys: "p" },
  Command { id: :shelves, label: "Go to the shelves", keys: "g s" },
  Command { id: :overdue, label: "Go to overdue shelves", keys: "g d" },
  Command { id: :messages, label: "Go to the messages", keys: "g e" },
  Command { id: :outgoing, label: "Go to outgoing mail", keys: "g o" },
  Command { id: :members, label: "Go to the members", keys: "g m" },
  Command { id: :palette, label: "Find", keys: "mod+k" },
]

var listener = shortcuts.Listener()
var is_palette_open = false

pub fn press(key: KeyEvent) {
  if @listener.press(key, with_keys) is some(target) { run(target) }
}

pub fn open_palette() { @is_palette_open = true }

fn run(target: Target) {
  match target {
    :desk => {
      router.push("/")
      Window.focus("label")
    }
    :shelves => router.push("/shelves")
    :overdue => router.push("/shelves?filter=status:overdue&sort=shelf")
    :messages => router.push("/messages")
    :outgoing => router.push("/outgoing")
    :members => router.push("/members")
    :pickup => pickup.open()
    :palette => open_palette()
    :contact(id) => router.push("/members/{id}")
  }
}

fn command_for(id: ContactId) -> Command<Target> {
  known = store.directory
  Command {
    id: :contact(id),
    label: "{known.name(id)} · {wording.affiliation(known, id, clock.today)}",
  }
}

pub view Palette() {
  if @is_palette_open {
    listed = with_keys.filter(command => command.id != :palette)
    <shortcuts.Palette
      commands={listed + store.directory.ids().map(id => command_for(id))}
      on.run={run(value)}
      on.close={@is_palette_open = false}
    />
  }
}
