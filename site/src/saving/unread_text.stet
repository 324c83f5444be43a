// Saved text that couldn't be read as a register. It's kept, so that it can be downloaded.

// Lists a slot's unread texts, oldest first. Before the slot saves over one, it copies it to a key
// such as "mailroom.unread". Later ones go to "mailroom.unread.2", and so on.
pub fn find_all(slot_key: Str, is_slot_unreadable: Bool) -> List<Text> {
  copies = Storage.keys(:unsent).filter(key => key.starts_with("{slot_key}.unread"))
  var texts = copies.sorted_by(key => key.size).filter_map(key => Storage.get(:unsent, key))
  if is_slot_unreadable and Storage.get(:unsent, slot_key) is some(text) and not texts.has(text) {
    texts.push(text)
  }

  texts
}
