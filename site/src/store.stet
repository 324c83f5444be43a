// The register as the screens read it, and the ways in which they may change it.
import page
import time { Date }
import widgets/toasts
import ./clock
import ./rules/contacts { Contact, ContactId }
import ./rules/items { ItemId }
import ./rules/refusals { Refusal }
import ./rules/register { Register }
import ./saving/saved { Drafts, Saved }
import ./saving/slot
import ./saving/undo { take_back }

pub live saved = slot.saved
pub live book = @saved.register
pub live directory = @book.directory
pub live edition = @saved.edition

fn explain(refusal: Refusal) { toasts.show(refusal.message, kind: :error) }

// Changes anything that's saved, and announces the sentence that `make` returns, with an Undo. If
// the change is refused, this says why, saves nothing and returns false.
pub fn change_saved(make: pure fn(edit Saved) -> Text fails Refusal) -> ignorable Bool {
  // After a replacement or an Undo, an id may be someone else's. Forms let go of their ids when
  // their tab hears of that, but a tab that was asleep may not have.
  (seen_edition, seen_undone) = copy (@edition, @saved.undone)
  (before, news) = slot.write((edit it) => {
    if it.edition != seen_edition { fail Refusal.replaced }
    if it.undone != seen_undone { fail Refusal.register_changed }
    (copy it, make(edit it))
  }) catch refusal {
    explain(refusal)
    return false
  }

  offer_undo(news, before, @saved)
  true
}

action offer_undo(news: Text, before: Saved, after: Saved) {
  restart if running

  if not await toasts.show_with_button(news, "Undo", kind: :success) { return }
  fresh_edition = page.uuid()
  is_undone = slot.write(
    (edit it) => take_back(edit it, before, after, fresh_edition)
  ) catch refusal {
    explain(refusal)
    return
  }

  if not is_undone {
    toasts.show("The register has changed since, so that can't be undone.", kind: :error)
  }
}

// Most changes are to the register alone. `make` is told today's date.
pub fn change(make: pure fn(edit Register, Date) -> Text fails Refusal) -> ignorable Bool {
  day = clock.check_the_date()
  change_saved((edit it) => make(edit it.register, day))
}

pub fn change_contact(
  id: ContactId,
  news: Str,
  make: pure fn(edit Contact) fails Refusal,
) -> ignorable Bool {
  change((edit register, _) => {
    var contact: Contact = register.directory.contacts.get(id) else fail Refusal.unknown_contact
    make(edit contact)
    register.update_contact(id, contact)
    news
  })
}

pub fn send_back(ids: [ItemId]) -> ignorable Bool {
  change((edit register, day) => {
    register.send_back(ids, day)
    "Returned {ids.size.with_noun("item", "items")}."
  })
}

pub fn change_with_drafts(make: pure fn(edit Register, edit Drafts, Date) -> Text fails Refusal) {
  day = clock.check_the_date()
  change_saved((edit it) => make(edit it.register, edit it.drafts, day))
}

// This leaves the register alone, so it has no notice and no Undo.
pub fn change_drafts(make: pure fn(edit Drafts)) {
  slot.write((edit it) => make(edit it.drafts)) catch refusal { explain(refusal) }
}

pub fn dismiss_unread_text() {
  change_saved((edit it) => {
    it.is_unread_text_acknowledged = true
    "Dismissed the warning. The download is still in Settings."
  })
}
