// What Undo does to all that's saved.
import ../rules/register { Register }
import ./saved { Saved, Subject }

fn added_since(before: Register, now: Register) -> List<Subject> {
  contacts = now.directory.ids()[before.directory.contacts.size..].map(id => Subject.contact(id))
  contacts + now.item_ids()[before.items.size..].map(id => Subject.item(id))
}

// Three fields can move on with no work to lose. Copying a message changes `drafts`, and another
// tab's change that was itself undone leaves its trace in `edition` or `undone`.
fn has_other_work(now: Saved, after: Saved) -> Bool {
  Saved { ..now, edition: after.edition, undone: after.undone, drafts: after.drafts } != after
}

// Takes back the change that turned `before` into `after`. If that would erase another tab's work,
// it does nothing, and returns false.
pub fn take_back(edit now: Saved, before: Saved, after: Saved, fresh_edition: Str) -> Bool {
  if has_other_work(now, after) { return false }

  // Open forms have to learn which ids may now stand for someone else. That's those that the change
  // added, or all of them if it replaced the register.
  drafts = copy now.drafts
  now = if before.edition == after.edition {
    added = added_since(before.register, now.register)
    Saved { ..before, edition: now.edition, undone: now.undone + added }
  } else {
    Saved { ..before, edition: fresh_edition }
  }

  // A message that was copied since may still be sent, so its draft has to outlast the Undo.
  for recipient, draft in drafts { now.drafts[recipient] = draft }
  true
}
