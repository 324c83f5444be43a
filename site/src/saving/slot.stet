// The place in the browser's storage that every tab shares, and what a tab does when it can't read
// or write there.
import storage
import ../clock
import ../rules/refusals { Refusal }
import ../sample
import ./saved { Saved }
import ./unread_text

const slot_key = "mailroom"

var first_visit = Saved {
  register: sample.register(clock.read_date()),
  is_sample: true,
  // If the sample has to stand in for what was saved, that's a replacement too.
  edition: if Storage.get(:unsent, slot_key) is none { "" } else { "stand-in" },
}

live stored = storage.slot(slot_key, @first_visit, area: :unsent, shows_notice: false)
live other_tabs = storage.watch(slot_key, on.outside_change: catch_up())

pub live saved = @stored.value
pub live has_save_failed = @stored.has_failed

pub var unread_texts = unread_text.find_all(slot_key, @stored.is_unreadable)

pub live needs_unread_alert =
  @stored.is_unreadable or not (@unread_texts.is_empty() or @saved.is_unread_text_acknowledged)

// Once a save has failed, the slot keeps this tab's changes and stops taking in other tabs'. So the
// text that they were made to is kept here, in order to tell when another tab has saved. From then
// on this tab is out of date, until it's reloaded.
var last_shared_text: Text? = none
pub var is_out_of_date = false

// Takes in whatever other tabs have saved. A tab that was asleep may not have heard of it.
fn catch_up() {
  text = Storage.get(:unsent, slot_key)
  if not @stored.has_failed {
    @last_shared_text = text
  } else if text != @last_shared_text {
    @is_out_of_date = true
  }

  @stored.read_again()
  @unread_texts = unread_text.find_all(slot_key, @stored.is_unreadable)
}

// Every save goes through here. It makes the change to the newest that any tab has saved, and saves
// nothing if `make` fails or this tab is out of date. If there's no room, this tab still keeps the
// change, and `has_save_failed` says so.
pub fn write<R: Owned>(make: pure fn(edit Saved) -> R fails Refusal) -> R fails Refusal {
  catch_up()
  if @is_out_of_date { fail Refusal.tab_out_of_date }

  // A tab that's open when the saved text is damaged goes on with what it had, in which an earlier
  // unread text may have been acknowledged. That's reset in a save of its own, since the slot skips
  // a save that leaves its value as it was.
  if @stored.is_unreadable {
    @stored.change(it => it.is_unread_text_acknowledged = false)
    catch_up()
  }

  @stored.change(make)
}
