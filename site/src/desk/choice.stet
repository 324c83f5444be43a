// A recipient that's chosen by hand, and the box that remembers the label for them.
import ../rules/contacts { ContactId }
import ../rules/items { ItemId }
import ../rules/register { Register }
import ../rules/splitting { label_key }
import ../wording

pub fn can_remember(label: Str, chosen: ContactId?) -> Bool {
  chosen is not none and not label_key(label).is_empty()
}

// Returns the notice.
pub fn save_choice(edit book: Register, id: ItemId, chosen: ContactId?, is_ticked: Bool) -> Text {
  earlier = book.directory.remembered_for(label_key(book.items.get(id)?.label else ""))
  book.assign(id, chosen, remembers_label: is_ticked)
  place = wording.whereabouts(book, id)
  if is_ticked {
    "{place} {wording.remembering(book, book.items[id], earlier)}"
  } else {
    place
  }
}

pub view RememberBox(label: Str, chosen: ContactId?, edit is_ticked: Bool) {
  if can_remember(label, chosen) {
    <label><input type="checkbox" checked={edit @is_ticked}/>"Remember this label"</label>
  } else if chosen is not none {
    <p class="muted">"A label with no letters or digits can't be remembered."</p>
  }
}
