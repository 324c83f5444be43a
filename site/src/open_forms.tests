// Forms that are left open while another tab changes the register.
import test_tabs { BrowserTab, css, open_tab }
import ./steps { choose_backup, download_backup, log_item }

with test_tabs

const sams_page = "/members/3"

fn press_if_offered(tab: BrowserTab, button: Str) {
  if tab.is_visible(button) and tab.is_enabled(button) { tab.click(button) }
}

test "a collector for one person isn't saved to whoever a restore puts in their place" {
  (form, other) = (open_tab(sams_page), open_tab("/settings"))
  form.click("Add collector")
  form.type("Or a new visitor's name", "Nina Cole")
  choose_backup(other, download_backup(other).replace("Samuel Okafor", "Hana Sato"))
  other.click("Restore")
  press_if_offered(form, "Save")
  expect form.texts(css("h1, #collectors b")) == ["Hana Sato", "Priya Nair"]
  expect not download_backup(other).contains("Nina Cole")
}

test "an address is still saved after another tab logs an item" {
  (form, other) = (open_tab(sams_page), open_tab("/"))
  form.click("Add address")
  form.type("Address", "3 Quay Street")
  log_item(other, "Canal Bikes")
  form.click("Save")
  expect form.texts(css("h1, #addresses b")) == ["Samuel Okafor", "3 Quay Street"]
}
