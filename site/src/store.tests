import test_tabs { css, open_blank_tab, open_tab, wait }
import ./form_fields { label_field }
import ./sample_pages { sams_page }
import ./steps { erase, log_item, logged_today }

with test_tabs

test "Undo takes back only the latest change, and the rest survives a reload" {
  tab = open_tab("/")
  log_item(tab, "Canal Bikes")
  log_item(tab, "DataHawk")
  tab.click("Undo")
  tab.reload()
  expect logged_today(tab)[..2] == ["Canal Bikes", "Peggy Doyle"]
}

test "two tabs share one register, and neither can undo over the other's work" {
  (first, second) = (open_tab("/"), open_tab("/"))
  log_item(first, "Canal Bikes")
  log_item(second, "DataHawk")
  first.click("Undo")
  expect first.is_visible("The register has changed since, so that can't be undone.")
  expect logged_today(first)[..2] == ["DataHawk", "Canal Bikes"]
}

test "a page that's left open moves on to the next day" {
  tab = open_tab("/")
  wait(16h)
  expect tab.is_visible("Tuesday, March 2, 2027") and tab.is_visible("No post yet today.")
}

test "today is the desk's own date, and turns at its own midnight" {
  tab = open_blank_tab()
  tab.set_time_zone("Pacific/Marquesas")
  tab.visit("/")
  expect tab.is_visible("Sunday, February 28, 2027")
  wait(31m)
  expect tab.is_visible("Monday, March 1, 2027")
}

test "an open dialog closes when the register is erased in another tab" {
  (first, second) = (open_tab("/"), open_tab("/"))
  first.click(css("#today b", text: "Peggy Doyle"))
  expect first.count(css("dialog")) == 1
  erase(second, button: "Start your own register")
  expect first.count(css("dialog")) == 0 and first.is_visible("No post yet today.")
}

test "a half-made choice or pickup is dropped if its person goes from the register" {
  (desk, pickup, other) = (open_tab("/"), open_tab(sams_page), open_tab("/"))
  desk.click("Alex Chen")
  desk.press("down")
  pickup.click("Start a pickup")
  erase(other, button: "Start your own register")
  expect pickup.count(css("dialog")) == 0
  expect desk.value(label_field) == ""
  desk.press_in(label_field, "enter")
  expect logged_today(desk).is_empty()
}
