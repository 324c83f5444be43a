// The register as the screens read it, and the ways in which they may change it.
import page
import time { Date }
import widgets/toasts
import ./clock
import ./rules/contacts { Contact, ContactId }
import ./rules/items { ItemId }
import ./rules/messages { Message }
import ./rules/refusals { Refusal }
import ./rules/register { Register }
import ./saving/saved { Saved, Subject }
import ./saving/slot

pub live saved = slot.saved
pub live book = @saved.register
pub live directory = @book.directory
pub live edition = @saved.edition

fn explain(refusal: Refusal) { toasts.show(refusal.message, kind: :error) }

// Makes a change to the register, and announces the sentence that it returns, with an Undo. If the
// change is refused, this says why, saves nothing and returns false.
pub fn change(make: pure fn(edit Register, Date) -> Text fails Refusal) -> ignorable Bool {
  day = clock.check_the_date()
  change_saved((edit it) => make(edit it.register, day))
}

pub fn change_saved(make: pure fn(edit Saved) -> Text fails Refusal) -> ignorable Bool {
  // Forms let go of ids when their tab hears of these, but a tab that was asleep may not have.
  (seen_edition, seen_undone) = copy (@edition, @saved.undone)
  (before, news) = slot.write((edit it) => {
    if it.edition != seen_edition { fail Refusal.replaced }
    if it.undone != seen_undone { fail Refusal.register_changed }
    (copy it, make(edit it))
  }) catch refusal {
    explain(refusal)
    return false
  }

  offer_undo(news, before, @saved)
  true
}

pub fn change_contact(
  id: ContactId,
  news: Str,
  make: pure fn(edit Contact) fails Refusal,
) -> ignorable Bool {
  change((edit register, _) => {
    var contact: Contact = register.directory.contacts.get(id) else fail Refusal.unknown_contact
    make(edit contact)
    register.update_contact(id, contact)
    news
  })
}

pub fn send_back(ids: [ItemId]) -> ignorable Bool {
  change((edit register, day) => {
    register.send_back(ids, day)
    "Returned {ids.size.with_noun("item", "items")}."
  })
}

// This is saved, since the message may be marked after a reload, or in another tab. It isn't a
// change to the register, so it has no Undo, and doesn't get in the way of one.
pub fn keep_draft(message: Message) {
  slot.write((edit it) => it.drafts[message.recipient] = copy message) catch refusal {
    explain(refusal)
  }
}

pub fn mark_sent(shown: Message) {
  day = clock.check_the_date()
  change_saved((edit it) => {
    draft = copy it.drafts.get(shown.recipient)
    if draft is not none and draft != it.register.message_for(shown.recipient, day) {
      fail Refusal.message_changed
    }

    it.register.mark_sent(shown, day)
    _ = it.drafts.swap_remove(shown.recipient)
    "Marked the message for {shown.name} as sent."
  })
}

pub fn dismiss_unread_text() {
  change_saved((edit it) => {
    it.is_unread_text_acknowledged = true
    "Dismissed the warning. The download is still in Settings."
  })
}

fn added_since(before: Register, now: Register) -> List<Subject> {
  contacts = now.directory.ids()[before.directory.contacts.size..].map(id => Subject.contact(id))
  contacts + now.item_ids()[before.items.size..].map(id => Subject.item(id))
}

// Undo does nothing once another tab has saved, since it would erase that tab's work.
action offer_undo(news: Text, before: Saved, after: Saved) {
  restart if running

  if not await toasts.show_with_button(news, "Undo", kind: :success) { return }
  fresh = page.uuid()
  is_undone = slot.write((edit it) => {
    kept = Saved { ..it, edition: after.edition, undone: after.undone, drafts: after.drafts }
    if kept != after { return false }
    drafts = copy it.drafts
    it = if before.edition == after.edition {
      added = added_since(before.register, it.register)
      Saved { ..before, edition: it.edition, undone: it.undone + added }
    } else {
      Saved { ..before, edition: fresh }
    }

    for recipient, draft in drafts { it.drafts[recipient] = draft }
    true
  }) catch refusal {
    explain(refusal)
    return
  }

  if not is_undone {
    toasts.show("The register has changed since, so that can't be undone.", kind: :error)
  }
}
