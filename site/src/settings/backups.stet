// Taking the whole register out of the browser, and replacing it.
import browser
import json { Json }
import page
import widgets/dialog
import widgets/toasts
import ../clock
import ../rules/items { ItemId }
import ../rules/refusals { Refusal }
import ../rules/register { Register }
import ../saving/saved { SavedView }
import ../store
import ../wording

// A backup leaves out whatever is only about this browser, such as its warning.
pub data Backup { register: Register, views: List<SavedView> = [], is_sample: Bool = false }
Backup is Json { is_saved = true }

// A backup that has been read, and is waiting for a yes or a no.
var opened: Backup? = none

live revived: List<ItemId> = if @opened is some(backup) {
  store.book.revived_by(backup.register)
} else {
  []
}

pub fn download() {
  backup = Backup {
    register: store.book,
    views: store.saved.views,
    is_sample: store.saved.is_sample,
  }

  Files.download(File([json.encode(backup)], "mailroom-{clock.today}.json"))
}

// With no backup, this erases the register. `warned_of` is the mail that the manager was told would
// be waiting again.
pub fn replace_everything(backup: Backup?, warned_of: [ItemId]) {
  next = backup else Backup { register: Register() }
  edition = page.uuid()
  store.change_saved((edit it) => {
    if it.register.revived_by(next.register) != warned_of { fail Refusal.register_changed }
    (it.register, it.views, it.is_sample) = copy (next.register, next.views, next.is_sample)
    it.edition = copy edition
    if backup is none {
      it.drafts.clear()
      return "The register is empty."
    }

    it.is_unread_text_acknowledged = true
    "Restored the backup."
  })
}

pub action restore(file: File) {
  skip if running

  text = await Files.read_text(file)
  @opened = json.try_decode<Backup>(text else "")
  if @opened is none {
    toasts.show("That file isn't a mailroom backup, or it's damaged.", kind: :error)
  }
}

// The question is asked from a task. When the file button's own handler asked it, the built page
// declined it at once, saying that the page had changed.
task confirm_restore {
  run while @opened is not none
  restart on @revived

  backup = copy (@opened else return)
  warned_of = copy @revived
  items = backup.register.items.size.with_noun("item", "items")
  warning = if warned_of.is_empty() { "" } else { " {wording.revival(warned_of)}" }
  is_sure = await dialog.confirm(
    "Restore this backup?",
    detail: "It has {items}, and replaces everything that's in the register now.{warning}",
    accept: "Restore",
    is_destructive: true,
  )

  if is_sure { replace_everything(backup, warned_of) }
  @opened = none
}

pub action start_empty() {
  skip if running

  is_sure = await dialog.confirm(
    "Start an empty register?",
    detail: "This erases every member and item, including any that you've added.",
    accept: "Erase everything",
    is_destructive: true,
  )

  if is_sure { replace_everything(none, []) }
}

task withdraw_questions_on_replacement {
  restart on store.edition

  @opened = none
  start_empty.stop()
}
