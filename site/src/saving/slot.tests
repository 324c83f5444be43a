// A tab whose changes couldn't be saved.
import test_tabs { BrowserTab, css, open_tab }
import ../form_fields { house_address_field, pickup_search }
import ../sample_pages { priyas_page }
import ../steps {
  begin_view, call, download_backup, erase, log_item, logged_today, mark_as_sent, pick,
  restore_backup, send_bundle,
}

with test_tabs

const refusal = "This tab is out of date, so nothing was changed. It needs a reload."

fn log_with_no_room(tab: BrowserTab) {
  tab.set_storage_full(true)
  log_item(tab, "Canal Bikes")
  tab.set_storage_full(false)
}

fn has_warning(tab: BrowserTab, text: Str) -> Bool {
  tab.count(css(".alert.danger"), showing: text) == 1
}

test "a tab that couldn't save hands nothing to a collector who was removed in another" {
  set_time_limit(2m)
  (first, second) = (open_tab("/"), open_tab(priyas_page))
  log_with_no_room(first)
  expect has_warning(first, "couldn't be saved") and not has_warning(first, "out of date")
  second.click("Remove Leo Marsh")

  call(first, "Leo Marsh")
  first.click("Hand over 1 item")
  expect not first.is_visible("Handed 1 item to Leo Marsh.")
  expect first.is_visible(refusal)
  first.click("Cancel")
  expect has_warning(first, "out of date") and not has_warning(second, "out of date")
  log_item(first, "DataHawk")
  expect logged_today(first)[..2] == ["Canal Bikes", "Peggy Doyle"]
  first.click("Settings")
  expect download_backup(first)
    .contains(`"label":"Canal Bikes","sender":"","kind":"letter","received":"2027-03-01"`)

  first.visit(priyas_page)
  expect first.count(css(".alert")) == 0 and first.texts(css("#waiting b")) == ["Priya Raman"]
  first.click("Pickup")
  pick(first, pickup_search, "Leo")
  expect first.is_visible("There's nothing that they may collect today.")
  first.click("Cancel")
  first.click("Desk")
  log_item(first, "DataHawk")
  expect first.is_visible("No. 22 is on shelf A4, for Kestrel Analytics.")
}

// One change by each way that the page has to save.
type Change = log | undo | pickup | bundle | edit_member | copy_message | mark | restore | erase

fn make(tab: BrowserTab, change: Change, backup: Str) {
  match change {
    :log => log_item(tab, "DataHawk")
    :undo => tab.click("Undo")
    :pickup => {
      call(tab, "Leo Marsh")
      tab.click("Hand over 1 item")
      tab.press("escape")
    }
    :bundle => send_bundle(tab, "Northlight Capital")
    :edit_member => {
      tab.click("Members")
      tab.click(css("tbody a", showing: "Samuel Okafor"))
      tab.click("Remove Sam")
    }
    :copy_message => {
      tab.click("Messages")
      tab.click("Copy for Priya Nair")
    }
    :mark => mark_as_sent(tab, "Priya Nair")
    :restore => {
      tab.click("Settings")
      restore_backup(tab, backup)
    }
    :erase => erase(tab, button: "Start your own register")
  }
}

test "an out-of-date tab refuses every change, whether or not it heard of the other's save" {
  set_time_limit(2m)
  (tab, elsewhere) = (open_tab("/"), open_tab(priyas_page, browser: "elsewhere"))
  elsewhere.click("Remove Leo Marsh")
  newer = elsewhere.stored(:unsent, "mailroom") else panic("it wasn't saved")
  log_with_no_room(tab)
  tab.click("Settings")
  before = download_backup(tab)
  tab.click("Desk")
  tab.store(:unsent, "mailroom", newer, is_heard: each(true, false))

  make(tab, each(Change.all), newer)
  expect tab.is_visible(refusal) and has_warning(tab, "out of date")
  tab.click("Settings")
  expect download_backup(tab) == before and tab.stored(:unsent, "mailroom") == newer
}

table Step     | tab: Size | has_room: Bool {
  first_saves  | 0         | true
  first_fails  | 0         | false
  second_saves | 1         | true
  second_fails | 1         | false
}

test "a tab is out of date just when another has saved since its own save failed" {
  set_time_limit(2m)
  tabs = [open_tab("/"), open_tab("/")]
  var is_unsaved = [false, false], is_behind = [false, false]
  for step in [each(Step.first_saves, Step.first_fails), each(Step.all), each(Step.all)] {
    (tab, other) = (tabs[step.tab], 1 - step.tab)
    count = logged_today(tab).size
    tab.set_storage_full(not step.has_room)
    log_item(tab, "Canal Bikes")
    expect logged_today(tab).size == if is_behind[step.tab] { count } else { count + 1 }
    if not is_behind[step.tab] {
      is_unsaved[step.tab] = not step.has_room
      if step.has_room and is_unsaved[other] { is_behind[other] = true }
    }

    for at in 0..2 { expect has_warning(tabs[at], "out of date") == is_behind[at] }
  }
}

test "a change that changes nothing doesn't hide that a tab has unsaved work" {
  set_time_limit(2m)
  (first, second) = (open_tab("/messages"), open_tab(priyas_page))
  first.set_storage_full(true)
  for _ in 0..2 { first.click("Open in email for Owen Pryce") }
  first.set_storage_full(false)
  second.click("Remove Leo Marsh")
  expect has_warning(first, "out of date")
}

test "an out-of-date tab saves neither a view nor the building's address" {
  set_time_limit(2m)
  (first, second) = (open_tab("/"), open_tab(priyas_page))
  log_with_no_room(first)
  second.click("Remove Leo Marsh")

  first.click("Shelves")
  begin_view(first, "Mine")
  first.click("Save")
  expect first.is_visible(refusal)
  expect first.texts(css(".view [aria-pressed] span"))
    == ["All waiting", "Overdue shelves", "Due soon", "Parcels"]

  first.click("Settings")
  first.type(house_address_field, "5 Dock Road")
  first.click("Save")
  expect first.is_visible(refusal) and not download_backup(first).contains("5 Dock Road")
}
