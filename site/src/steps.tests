// Steps that the page tests share. Each test starts on the sample, on March 1, 2027.
import test_tabs { BrowserTab, css, role }
import ./form_fields {
  label_field, name_field, recipient_search, remember_box, shelf_field, standing_field,
}

pub fn log_item(tab: BrowserTab, label: Str) {
  tab.type(label_field, label)
  tab.click("Log it")
}

pub fn logged_today(tab: BrowserTab) -> List<Text> { tab.texts(css("#today b")) }

pub fn press_if_offered(tab: BrowserTab, name: Str) {
  button = role(:button, name)
  if tab.is_visible(button) and tab.is_enabled(button) { tab.click(button) }
}

// These two start on the Settings screen.
pub fn download_backup(tab: BrowserTab) -> Text {
  tab.click("Download a backup")
  (tab.downloads().last() else panic("nothing was downloaded")).text()
}

pub fn choose_backup(tab: BrowserTab, contents: Str) {
  tab.add_file("backup.json", "application/json", contents.bytes)
  tab.type(css("input[type=file]"), "backup.json")
}

pub fn mark_as_sent(tab: BrowserTab, name: Str) {
  tab.click("Messages")
  tab.click("Mark as sent to {name}")
}

// The lines of someone's message that are about an item, which are none if they have no message.
pub fn told(tab: BrowserTab, name: Str) -> List<Text> {
  tab.click("Messages")
  if not tab.is_visible(role(:button, "Copy for {name}")) { return [] }
  text = tab.texts(css("[aria-label='Message for {name}'] .text"))[0]
  text.split_text(" - ").list()[1..].map(line => "{line.cut(')').0})")
}

pub fn open_item(tab: BrowserTab, number: Int) {
  tab.visit("/shelves?filter=history:yes")
  tab.click(css("tbody button", showing: "No. {number} ·"))
}

// An item's history, after the lines that say when it came and whose it is.
pub fn later_history(tab: BrowserTab, number: Int) -> List<Text> {
  open_item(tab, number)
  lines = tab.texts(css(".history li"))[2..]
  tab.press("escape")
  lines
}

pub fn correct_recipient(tab: BrowserTab, number: Int, name: Str) {
  open_item(tab, number)
  choose(tab, name)
  tab.click("Save")
}

pub fn edit_details(tab: BrowserTab, page: Str, field: Str, value: Str) {
  tab.visit(page)
  tab.click("Edit")
  tab.type(field, value)
  tab.click("Save")
}

pub fn choose(tab: BrowserTab, name: Str) {
  tab.type(recipient_search, name)
  tab.press("enter")
}

pub fn log_and_remember(tab: BrowserTab, label: Str, name: Str) {
  tab.type(label_field, label)
  choose(tab, name)
  tab.click(remember_box)
  tab.click("Log it")
}

// Whom the Desk picks for a label, or "nobody" if it asks.
pub fn picked_for(tab: BrowserTab, label: Str) -> Text {
  tab.click("Desk")
  tab.type(label_field, label)
  tab.texts(css(".candidate:has(:checked) b")).first() else "nobody"
}

// The line of an item's history that says whose it is.
pub fn assignment(tab: BrowserTab, number: Int) -> Text {
  open_item(tab, number)
  line = tab.texts(css(".history li"))[1]
  tab.press("escape")
  line
}

pub fn correct_and_remember(tab: BrowserTab, number: Int, name: Str) {
  open_item(tab, number)
  choose(tab, name)
  tab.click(remember_box)
  tab.click("Save")
}

fn begin_adding(tab: BrowserTab, name: Str) {
  tab.click("Members")
  tab.click("Add someone")
  tab.type(name_field, name)
}

pub fn add_to_kestrel(tab: BrowserTab, name: Str) {
  begin_adding(tab, name)
  tab.type(standing_field, "Staff of a company")
  tab.type(css("dialog select", showing: "Choose a company"), "Kestrel Analytics")
  tab.click("Save")
}

pub fn add_company(tab: BrowserTab, name: Str) {
  begin_adding(tab, name)
  tab.type(shelf_field, "C1")
  tab.click("Save")
}
