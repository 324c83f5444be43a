import test_tabs { open_tab, wait }
import ./steps { log_item, logged_today }

with test_tabs

test "Undo takes back only the latest change, and the rest survives a reload" {
  tab = open_tab("/")
  log_item(tab, "Canal Bikes")
  log_item(tab, "DataHawk")
  tab.click("Undo")
  tab.reload()
  expect logged_today(tab)[..2] == ["Canal Bikes", "Peggy Doyle"]
}

test "two tabs share one register, and neither can undo over the other's work" {
  (first, second) = (open_tab("/"), open_tab("/"))
  log_item(first, "Canal Bikes")
  log_item(second, "DataHawk")
  first.click("Undo")
  expect first.is_visible("The register has changed since, so that can't be undone.")
  expect logged_today(first)[..2] == ["DataHawk", "Canal Bikes"]
}

test "a page that's left open moves on to the next day" {
  tab = open_tab("/")
  wait(16h)
  expect tab.is_visible("Tuesday, March 2, 2027") and tab.is_visible("No post yet today.")
}
