// What's saved in the browser, and the one path by which anything changes.
import json { Json }
import page
import storage
import time { Date }
import widgets/toasts
import ./clock
import ./rules/contacts { Contact, ContactId }
import ./rules/items { ItemId }
import ./rules/messages { Message }
import ./rules/refusals { Refusal }
import ./rules/register { Register }
import ./sample

pub data SavedView { name: Text, search: Text = "", filter: Text = "", sort: Text = "" }

pub type Subject = contact(ContactId) | item(ItemId)

pub data Saved {
  register: Register,
  views: List<SavedView> = [],
  is_sample: Bool = false,
  // Whether a restore or a dismissal has answered the warning about text that couldn't be read.
  is_unread_text_acknowledged: Bool = false,
  // This is new whenever the whole register is replaced, after which an id may be someone else's.
  edition: Text = "",
  // The new people and items that Undo has taken back, whose ids are then used again.
  undone: List<Subject> = [],
  // Each recipient's message as it was last opened or copied, until it's marked as sent.
  drafts: Map<ContactId, Message> = Map(),
}

Saved is Json { is_unread_text_acknowledged as "is_warning_answered" }

const slot_key = "mailroom"

var first_visit = Saved {
  register: sample.register(clock.read_date()),
  is_sample: true,
  // If the sample has to stand in for what was saved, that's a replacement too.
  edition: if Storage.get(:unsent, slot_key) is none { "" } else { "stand-in" },
}

live slot = storage.slot(slot_key, @first_visit, area: :unsent, shows_notice: false)
live other_tabs = storage.watch(slot_key, on.outside_change: catch_up())

// Each saved text that couldn't be read, oldest first.
pub var unread_texts = read_unread_texts()

// Once a save has failed, the slot keeps this tab's changes and stops taking in other tabs'. So the
// text that they were made to is kept here, in order to tell when another tab has saved.
var last_shared_text: Text? = none
pub var is_out_of_date = false

pub live saved = @slot.value
pub live book = @saved.register
pub live directory = @book.directory
pub live edition = @saved.edition
pub live has_save_failed = @slot.has_failed

pub live needs_unread_alert =
  @slot.is_unreadable or not (@unread_texts.is_empty() or @saved.is_unread_text_acknowledged)

// Before it saves over a text that it can't read, the slot copies it to "mailroom.unread". Later
// ones go to "mailroom.unread.2", and so on.
fn read_unread_texts() -> List<Text> {
  copies = Storage.keys(:unsent).filter(key => key.starts_with("{slot_key}.unread"))
  var texts = copies.sorted_by(key => key.size).filter_map(key => Storage.get(:unsent, key))
  if @slot.is_unreadable and Storage.get(:unsent, slot_key) is some(text) and not texts.has(text) {
    texts.push(text)
  }

  texts
}

fn catch_up() {
  text = Storage.get(:unsent, slot_key)
  if not @slot.has_failed {
    @last_shared_text = text
  } else if text != @last_shared_text {
    @is_out_of_date = true
  }

  @slot.read_again()
  @unread_texts = read_unread_texts()
}

// A tab that's open when the saved text is damaged goes on with the register that it had, in which
// an earlier warning may have been answered. That's reset in a save of its own, since the slot
// skips a save that leaves its value as it was.
fn write<R: Owned>(make: pure fn(edit Saved) -> R fails Refusal) -> R fails Refusal {
  catch_up()
  if @is_out_of_date { fail Refusal.tab_out_of_date }
  if @slot.is_unreadable {
    @slot.change(it => it.is_unread_text_acknowledged = false)
    catch_up()
  }

  @slot.change(make)
}

fn explain(refusal: Refusal) { toasts.show(refusal.message, kind: :error) }

// Makes a change to the register, and announces the sentence that it returns, with an Undo. If the
// change is refused, this says why, saves nothing and returns false.
pub fn change(make: pure fn(edit Register, Date) -> Text fails Refusal) -> ignorable Bool {
  day = clock.check_the_date()
  change_saved((edit it) => make(edit it.register, day))
}

pub fn change_saved(make: pure fn(edit Saved) -> Text fails Refusal) -> ignorable Bool {
  // Forms let go of ids when their tab hears of these, but a tab that was asleep may not have.
  (seen_edition, seen_undone) = copy (@edition, @saved.undone)
  (before, news) = write((edit it) => {
    if it.edition != seen_edition { fail Refusal.replaced }
    if it.undone != seen_undone { fail Refusal.register_changed }
    (copy it, make(edit it))
  }) catch refusal {
    explain(refusal)
    return false
  }

  offer_undo(news, before, @saved)
  true
}

pub fn change_contact(
  id: ContactId,
  news: Str,
  make: pure fn(edit Contact) fails Refusal,
) -> ignorable Bool {
  change((edit register, _) => {
    var contact: Contact = register.directory.contacts.get(id) else fail Refusal.unknown_contact
    make(edit contact)
    register.update_contact(id, contact)
    news
  })
}

pub fn send_back(ids: [ItemId]) -> ignorable Bool {
  change((edit register, day) => {
    register.send_back(ids, day)
    "Returned {ids.size.with_noun("item", "items")}."
  })
}

// This is saved, since the message may be marked after a reload, or in another tab. It isn't a
// change to the register, so it has no Undo, and doesn't get in the way of one.
pub fn keep_draft(message: Message) {
  write((edit it) => it.drafts[message.recipient] = copy message) catch refusal { explain(refusal) }
}

pub fn mark_sent(shown: Message) {
  day = clock.check_the_date()
  change_saved((edit it) => {
    draft = copy it.drafts.get(shown.recipient)
    if draft is not none and draft != it.register.message_for(shown.recipient, day) {
      fail Refusal.message_changed
    }

    it.register.mark_sent(shown, day)
    _ = it.drafts.swap_remove(shown.recipient)
    "Marked the message for {shown.name} as sent."
  })
}

pub fn dismiss_unread_text() {
  change_saved((edit it) => {
    it.is_unread_text_acknowledged = true
    "Dismissed the warning. The download is still in Settings."
  })
}

fn added_since(before: Register, now: Register) -> List<Subject> {
  contacts = now.directory.ids()[before.directory.contacts.size..].map(id => Subject.contact(id))
  contacts + now.item_ids()[before.items.size..].map(id => Subject.item(id))
}

// Undo does nothing once another tab has saved, since it would erase that tab's work.
action offer_undo(news: Text, before: Saved, after: Saved) {
  restart if running

  if not await toasts.show_with_button(news, "Undo", kind: :success) { return }
  fresh = page.uuid()
  is_undone = write((edit it) => {
    kept = Saved { ..it, edition: after.edition, undone: after.undone, drafts: after.drafts }
    if kept != after { return false }
    drafts = copy it.drafts
    it = if before.edition == after.edition {
      added = added_since(before.register, it.register)
      Saved { ..before, edition: it.edition, undone: it.undone + added }
    } else {
      Saved { ..before, edition: fresh }
    }

    for recipient, draft in drafts { it.drafts[recipient] = draft }
    true
  }) catch refusal {
    explain(refusal)
    return
  }

  if not is_undone {
    toasts.show("The register has changed since, so that can't be undone.", kind: :error)
  }
}
