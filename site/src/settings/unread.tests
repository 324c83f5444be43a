import test_tabs { BrowserTab, css, open_tab }
import ../steps { log_item }

with test_tabs

const download_button = "Download the unread text"

fn open_with_saved(text: Str) -> BrowserTab {
  tab = open_tab("/")
  tab.store(:unsent, "mailroom", text)
  tab.reload()
  tab
}

fn is_warned(tab: BrowserTab) -> Bool {
  tab.count(css(".alert.danger"), showing: "couldn't be read") == 1
}

test "the warning outlasts a change and a reload, and the download outlasts the warning" {
  tab = open_with_saved("not a register")
  log_item(tab, "Canal Bikes")
  tab.reload()
  expect is_warned(tab)
  tab.click(download_button)
  tab.click("Dismiss this warning")
  tab.reload()
  expect not is_warned(tab)
  tab.click("Settings")
  tab.click(download_button)
  expect tab.downloads().map(file => file.text()) == ["not a register", "not a register"]
}
