// A tab whose changes couldn't be saved.
import test_tabs { BrowserTab, css, open_tab }
import ./steps { download_backup, log_item, logged_today }

with test_tabs

const priyas_page = "/members/2"
const refusal = "This tab is out of date, so nothing was changed. It needs a reload."

fn log_with_no_room(tab: BrowserTab) {
  tab.set_storage_full(true)
  log_item(tab, "Canal Bikes")
  tab.set_storage_full(false)
}

fn has_warning(tab: BrowserTab, text: Str) -> Bool {
  tab.count(css(".alert.danger"), showing: text) == 1
}

fn call_leo(tab: BrowserTab) {
  tab.click("Pickup")
  tab.type("Who's collecting", "Leo")
  tab.press("enter")
}

test "a tab that couldn't save hands nothing to a collector who was removed in another" {
  set_time_limit(2m)
  (first, second) = (open_tab("/"), open_tab(priyas_page))
  log_with_no_room(first)
  expect has_warning(first, "couldn't be saved") and not has_warning(first, "out of date")
  second.click("Remove Leo Marsh")

  call_leo(first)
  first.click("Hand over 1 item")
  expect not first.is_visible("Handed 1 item to Leo Marsh.")
  expect first.is_visible(refusal)
  first.click("Cancel")
  expect has_warning(first, "out of date") and not has_warning(second, "out of date")
  log_item(first, "DataHawk")
  expect logged_today(first)[..2] == ["Canal Bikes", "Peggy Doyle"]
  first.click("Settings")
  expect download_backup(first)
    .contains(`"label":"Canal Bikes","sender":"","kind":"letter","received":"2027-03-01"`)

  first.visit(priyas_page)
  expect first.count(css(".alert")) == 0 and first.texts(css("#waiting b")) == ["Priya Raman"]
  call_leo(first)
  expect first.is_visible("There's nothing that they may collect today.")
  first.click("Cancel")
  first.click("Desk")
  log_item(first, "DataHawk")
  expect first.is_visible("No. 22 is on shelf A4, for Kestrel Analytics.")
}
