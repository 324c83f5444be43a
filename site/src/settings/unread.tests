import test_tabs { BrowserTab, css, open_tab }
import ../sample_pages { sams_page }
import ../steps { choose_backup, download_backup, erase, log_item, restore_backup }

with test_tabs

const download_button = "Download the unread text"

fn open_with_saved(text: Str) -> BrowserTab {
  tab = open_tab("/")
  tab.store(:unsent, "mailroom", text)
  tab.reload()
  tab
}

fn is_warned(tab: BrowserTab) -> Bool {
  tab.count(css(".alert.danger"), showing: "couldn't be read") == 1
}

test "the warning outlasts a change and a reload, and the download outlasts the warning" {
  tab = open_with_saved("not a register")
  log_item(tab, "Canal Bikes")
  tab.reload()
  expect is_warned(tab)
  tab.click(download_button)
  tab.click("Dismiss this warning")
  tab.reload()
  expect not is_warned(tab)
  tab.click("Settings")
  tab.click(download_button)
  expect tab.downloads().map(file => file.text()) == ["not a register", "not a register"]
}

type Step = log | log_and_undo | reload | erase | restore | restore_and_undo | dismiss | damage

// Spaces, line ends and characters that a careless download would change.
const odd_text = " \{\"register\": \"Tomás 📮\"\r\n\t\\n "

test "only a restore or a dismissal ends the warning, and the text is never lost" {
  set_time_limit(2m)
  (tab, other) = (open_with_saved(odd_text), open_tab("/members"))
  var should_warn = true
  first = each(Step.all)
  for step in Step.all.flat_map(second => [first, second, Step.damage]) {
    tab.click(if step is :log | :log_and_undo { "Desk" } else { "Settings" })
    match step {
      :log | :log_and_undo => log_item(tab, "Canal Bikes")
      :reload => tab.reload()
      :erase => erase(tab)
      :restore | :restore_and_undo => restore_backup(tab, download_backup(tab))
      :dismiss => if should_warn { tab.click("Dismiss this warning") }
      :damage => for listener in [tab, other] { listener.store(:unsent, "mailroom", odd_text) }
    }

    if step is :log_and_undo | :restore_and_undo { tab.click("Undo") }
    should_warn = step == :damage or (should_warn and step is not :restore | :dismiss)
    expect is_warned(tab) == should_warn and is_warned(other) == should_warn
  }

  tab.click("Dismiss this warning")
  tab.visit("/settings")
  tab.click(css("#unread button"))
  expect tab.downloads().last()?.body == odd_text.bytes
}

test "the warning is on every screen" {
  tab = open_with_saved("not a register")
  log_item(tab, "Canal Bikes")
  for address in ["/", "/shelves", "/outgoing", "/members", sams_page, "/settings", "/attic"] {
    tab.visit(address)
    expect is_warned(tab)
  }
}

test "a second unreadable text is warned of too, and both can be downloaded" {
  tab = open_with_saved("first")
  tab.click("Dismiss this warning")
  tab.store(:unsent, "mailroom", "second", is_heard: each(true, false))
  log_item(tab, "Canal Bikes")
  if each(true, false) { tab.reload() }
  expect is_warned(tab)
  tab.click("Download unread text 1")
  tab.click("Download unread text 2")
  expect tab.downloads().map(file => file.text()) == ["first", "second"]
}

test "the text can be downloaded when there's no room to save anything" {
  tab = open_with_saved("not a register")
  tab.set_storage_full(true)
  log_item(tab, "Canal Bikes")
  log_item(tab, "DataHawk")
  expect tab.is_visible("No. 23 is on shelf A4, for Kestrel Analytics.")
  tab.click(download_button)
  expect tab.downloads()[0].text() == "not a register"
}

test "there's no warning and no download if everything has been read" {
  tab = open_tab("/")
  log_item(tab, "Canal Bikes")
  tab.visit("/settings")
  expect not is_warned(tab) and not tab.is_visible(download_button)
}

test "a warning that comes back can be answered again in the same way" {
  tab = open_tab("/settings")
  backup = download_backup(tab)
  is_by_restore = each(true, false)
  for _ in 0..2 {
    tab.store(:unsent, "mailroom", "not a register")
    expect is_warned(tab)
    if is_by_restore { choose_backup(tab, backup) }
    tab.click(if is_by_restore { "Restore" } else { "Dismiss this warning" })
    expect not is_warned(tab)
  }
}

test "a dismissal that an earlier version saved still counts" {
  tab = open_with_saved("not a register")
  log_item(tab, "Canal Bikes")
  saved = tab.stored(:unsent, "mailroom") else panic("nothing was saved")
  answered = saved.replace(`"is_warning_answered":false`, `"is_warning_answered":true`)
  expect is_warned(tab)
  tab.store(:unsent, "mailroom", answered)
  expect not is_warned(tab)
}
