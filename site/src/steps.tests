// Steps that the page tests share. Each test starts on the sample, on March 1, 2027.
import test_tabs { BrowserTab, css, role }

pub fn log_item(tab: BrowserTab, label: Str) {
  tab.type("What's on the label?", label)
  tab.click("Log it")
}

pub fn logged_today(tab: BrowserTab) -> List<Text> { tab.texts(css("#today b")) }

pub fn press_if_offered(tab: BrowserTab, name: Str) {
  button = role(:button, name)
  if tab.is_visible(button) and tab.is_enabled(button) { tab.click(button) }
}

// These two start on the Settings screen.
pub fn download_backup(tab: BrowserTab) -> Text {
  tab.click("Download a backup")
  (tab.downloads().last() else panic("nothing was downloaded")).text()
}

pub fn choose_backup(tab: BrowserTab, contents: Str) {
  tab.add_file("backup.json", "application/json", contents.bytes)
  tab.type(css("input[type=file]"), "backup.json")
}
