// Taking the whole register out of the browser, and replacing it.
import browser
import json
import widgets/dialog
import widgets/toasts
import ../rules/register { Register }
import ../store { Saved }

// A backup that has been read, and is waiting for a yes or a no.
var opened: Saved? = none

pub fn download() {
  Files.download(File([json.encode(store.saved)], "mailroom-{store.today}.json"))
}

pub fn replace_everything(next: Saved, news: Str) {
  store.change_saved((edit it) => {
    it = copy next
    news
  })
}

pub action restore(file: File) {
  skip if running

  text = await Files.read_text(file)
  @opened = json.try_decode<Saved>(text else "")
  if @opened is none {
    toasts.show("That file isn't a mailroom backup, or it's damaged.", kind: :error)
  }
}

// The question is asked from a task. When the file button's own handler asked it, the built page
// declined it at once, saying that the page had changed.
task confirm_restore {
  run while @opened is not none

  backup = copy (@opened else return)
  items = backup.register.items.size.with_noun("item", "items")
  is_sure = await dialog.confirm(
    "Restore this backup?",
    detail: "It has {items}, and replaces everything that's in the register now.",
    accept: "Restore",
    is_destructive: true,
  )

  if is_sure { replace_everything(backup, "Restored the backup.") }
  @opened = none
}

pub action start_empty() {
  skip if running

  is_sure = await dialog.confirm(
    "Start an empty register?",
    detail: "This erases every member and item, including any that you've added.",
    accept: "Erase everything",
    is_destructive: true,
  )

  if is_sure {
    replace_everything(Saved { register: Register() }, "The register is empty.")
  }
}
