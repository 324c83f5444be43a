// A message that changes between being opened or copied, and being marked as sent.
import test_tabs { BrowserTab, css, open_tab, wait }
import ../form_fields { email_field }
import ../sample_pages { owens_page }
import ../steps { edit_details, erase, log_item, mark_as_sent, told }

with test_tabs

const owen = "Owen Pryce"
const refusal = "That message has changed since you last opened or copied it, so do that again."

fn expect_refusal(tab: BrowserTab) {
  before = tab.stored(:unsent, "mailroom")
  mark_as_sent(tab, owen)
  expect tab.is_visible(refusal) and tab.stored(:unsent, "mailroom") == before
}

fn copy_and_mark(tab: BrowserTab) {
  tab.click("Copy for {owen}")
  mark_as_sent(tab, owen)
  expect tab.is_visible("Marked the message for {owen} as sent.") and told(tab, owen) == []
}

type Way = copied | opened | selected

test "a message that has gained an item can't be marked until it's copied again" {
  set_time_limit(2m)
  (tab, other) = (open_tab("/messages"), open_tab("/"))
  match each(Way.all) {
    :copied => tab.click("Copy for {owen}")
    :opened => tab.click("Open in email for {owen}")
    :selected => tab.fire_event(css("[aria-label='Message for {owen}'] .text"), "copy")
  }

  log_item(other, "Canal Bikes")
  expect_refusal(tab)
  copy_and_mark(tab)
  text = tab.copied() else ""
  expect text.contains("- No. 8, ") and text.contains("- No. 22, ")
}

test "what was copied is remembered after a reload, and by every tab" {
  (tab, other) = (open_tab("/messages"), open_tab("/"))
  tab.click("Copy for {owen}")
  log_item(other, "Canal Bikes")
  tab.reload()
  expect_refusal(tab)
  expect_refusal(other)
}

test "a tab that hadn't heard of a new item doesn't mark its message, copied or not" {
  (tab, elsewhere) = (open_tab("/messages"), open_tab("/", browser: "elsewhere"))
  is_copied = each(true, false)
  if is_copied { tab.click("Copy for {owen}") }
  elsewhere.store(:unsent, "mailroom", tab.stored(:unsent, "mailroom"))
  log_item(elsewhere, "Canal Bikes")
  newer = elsewhere.stored(:unsent, "mailroom")
  tab.store(:unsent, "mailroom", newer, is_heard: false)
  tab.click("Mark as sent to {owen}")
  expect tab.stored(:unsent, "mailroom") == newer
  unseen = "The register has changed in the meantime, so check and try again."
  expect tab.is_visible(if is_copied { refusal } else { unseen })
}

test "a new address changes a message" {
  tab = open_tab("/messages")
  tab.click("Copy for {owen}")
  tab.visit(owens_page)
  edit_details(tab, email_field, "owen@bikes.example")
  expect_refusal(tab)
}

test "yesterday's copy of new mail can be marked, but not that of a warning, whose date has moved" {
  tab = open_tab("/messages")
  tab.click("Copy for {owen}")
  wait(24h)
  mark_as_sent(tab, owen)
  expect told(tab, owen) == []
  wait(2 * 24h)
  tab.click("Copy for {owen}")
  wait(24h)
  expect_refusal(tab)
  copy_and_mark(tab)
}

test "a copy doesn't count against other messages, or against the next once it has been marked" {
  (tab, other) = (open_tab("/messages"), open_tab("/"))
  tab.click("Copy for {owen}")
  log_item(other, "DataHawk")
  mark_as_sent(tab, "Kestrel Analytics")
  mark_as_sent(tab, owen)
  log_item(other, "Canal Bikes")
  mark_as_sent(tab, owen)
  expect told(tab, owen) == [] and told(tab, "Kestrel Analytics") == []
}

test "Undo forgets no copy, whether it was made before the change or after" {
  (tab, other) = (open_tab("/messages"), open_tab("/"))
  tab.click("Copy for {owen}")
  mark_as_sent(tab, owen)
  tab.click("Undo")
  log_item(other, "Canal Bikes")
  expect_refusal(tab)
  tab.click("Copy for {owen}")
  other.click("Undo")
  expect told(tab, owen).size == 1
  expect_refusal(tab)
}

test "Erase leaves no copy of a message behind" {
  tab = open_tab("/messages")
  tab.click("Copy for {owen}")
  tab.click("Desk")
  erase(tab, button: "Start your own register")
  expect not (tab.stored(:unsent, "mailroom") else panic("nothing was saved")).contains(owen)
}
