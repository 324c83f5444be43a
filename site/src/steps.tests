// Steps that the page tests share. Each test starts on the sample, on March 1, 2027.
import test_tabs { BrowserTab, css, role }
import ./form_fields {
  address_field, collector_search, employer_field, first_day_field, label_field, last_day_field,
  name_field, recipient_search, remember_box, shelf_field, standing_field, view_name_field,
  visitor_field,
}

pub fn press_if_offered(tab: BrowserTab, name: Str) {
  button = role(:button, name)
  if tab.is_visible(button) and tab.is_enabled(button) { tab.click(button) }
}

// Takes the first person that a search finds.
pub fn pick(tab: BrowserTab, search: Str, name: Str) {
  tab.type(search, name)
  tab.press("enter")
}

// The Desk.

pub fn log_item(tab: BrowserTab, label: Str) {
  tab.type(label_field, label)
  tab.click("Log it")
}

pub fn choose(tab: BrowserTab, name: Str) { pick(tab, recipient_search, name) }

pub fn log_and_remember(tab: BrowserTab, label: Str, name: Str) {
  tab.type(label_field, label)
  choose(tab, name)
  tab.click(remember_box)
  tab.click("Log it")
}

// Whom the Desk picks for a label, or "nobody" if it asks.
pub fn picked_for(tab: BrowserTab, label: Str) -> Text {
  tab.click("Desk")
  tab.type(label_field, label)
  tab.texts(css(".candidate:has(:checked) b")).first() else "nobody"
}

// Where an item goes, as the Desk, an item's dialog or someone's page says it.
pub fn verdict(tab: BrowserTab) -> Text { tab.texts(css(".verdict b")).join("\n") }

pub fn logged_today(tab: BrowserTab) -> List<Text> { tab.texts(css("#today b")) }

// An item's dialog.

pub fn open_item(tab: BrowserTab, number: Int) {
  tab.visit("/shelves?filter=history:yes")
  tab.click(css("tbody button", showing: "No. {number} ·"))
}

fn history(tab: BrowserTab, number: Int) -> List<Text> {
  open_item(tab, number)
  lines = tab.texts(css(".history li"))
  tab.press("escape")
  lines
}

// The line of an item's history that says whose it is.
pub fn assignment(tab: BrowserTab, number: Int) -> Text { history(tab, number)[1] }

// An item's history, after the lines that say when it came and whose it is.
pub fn later_history(tab: BrowserTab, number: Int) -> List<Text> { history(tab, number)[2..] }

pub fn correct_recipient(tab: BrowserTab, number: Int, name: Str) {
  open_item(tab, number)
  choose(tab, name)
  tab.click("Save")
}

pub fn correct_and_remember(tab: BrowserTab, number: Int, name: Str) {
  open_item(tab, number)
  choose(tab, name)
  tab.click(remember_box)
  tab.click("Save")
}

// Pickup.

// Starts a pickup for someone who is listed as having mail to collect.
pub fn call(tab: BrowserTab, name: Str) {
  tab.click("Pickup")
  tab.click(css(".expected b", text: name))
}

// Messages and Outgoing.

pub fn mark_as_sent(tab: BrowserTab, name: Str) {
  tab.click("Messages")
  tab.click("Mark as sent to {name}")
}

// The lines of someone's message that are about an item, which are none if they have no message.
pub fn told(tab: BrowserTab, name: Str) -> List<Text> {
  tab.click("Messages")
  if not tab.is_visible(role(:button, "Copy for {name}")) { return [] }
  text = tab.texts(css("[aria-label='Message for {name}'] .text"))[0]
  text.split_text(" - ").list()[1..].map(line => "{line.cut(')').0})")
}

pub fn send_bundle(tab: BrowserTab, name: Str) {
  tab.click("Outgoing")
  tab.click("Send bundle to {name}")
}

// Members.

pub fn begin_adding(tab: BrowserTab, name: Str) {
  tab.click("Members")
  tab.click("Add someone")
  tab.type(name_field, name)
}

// They're a company, unless `standing` says otherwise.
pub fn add_member(tab: BrowserTab, name: Str, standing: Str? = none) {
  begin_adding(tab, name)
  if standing is some(option) { tab.type(standing_field, option) }
  tab.type(shelf_field, "C1")
  tab.click("Save")
}

pub fn employ_at_kestrel(tab: BrowserTab) {
  tab.type(standing_field, "Staff of a company")
  tab.type(employer_field, "Kestrel Analytics")
}

pub fn add_to_kestrel(tab: BrowserTab, name: Str) {
  begin_adding(tab, name)
  employ_at_kestrel(tab)
  tab.click("Save")
}

// Someone's page, on which each of these starts.

pub fn edit_details(tab: BrowserTab, field: Str, value: Str) {
  tab.click("Edit")
  tab.type(field, value)
  tab.click("Save")
}

// A day that isn't given is left as the form has it.
pub fn save_entry(tab: BrowserTab, first: Str? = none, last: Str? = none) {
  if first is some(day) { tab.type(first_day_field, day) }
  if last is some(day) { tab.type(last_day_field, day) }
  tab.click("Save")
}

pub fn instruct(tab: BrowserTab, what: Str, first: Str? = none, last: Str? = none) {
  tab.click("Add instruction")
  tab.type("What to do with their mail", what)
  save_entry(tab, first: first, last: last)
}

pub fn begin_address(tab: BrowserTab, address: Str) {
  tab.click("Add address")
  tab.type(address_field, address)
}

pub fn begin_visitor(tab: BrowserTab, name: Str) {
  tab.click("Add collector")
  tab.type(visitor_field, name)
}

pub fn begin_collector(tab: BrowserTab, name: Str) {
  tab.click("Add collector")
  pick(tab, collector_search, name)
}

// Shelves.

pub fn begin_view(tab: BrowserTab, name: Str) {
  tab.click("Save this view")
  tab.type(view_name_field, name)
}

// Settings, on which each of these starts.

// The page's first version wrote this, after mail had been assigned, collected, sent and returned.
pub const first_version_backup: [u8] = embed "settings/first_version_backup.json"

pub fn download_backup(tab: BrowserTab) -> Text {
  tab.click("Download a backup")
  (tab.downloads().last() else panic("nothing was downloaded")).text()
}

pub fn choose_backup(tab: BrowserTab, contents: Str) {
  tab.add_file("backup.json", "application/json", contents.bytes)
  tab.type(css("input[type=file]"), "backup.json")
}

pub fn restore_backup(tab: BrowserTab, contents: Str) {
  choose_backup(tab, contents)
  tab.click("Restore")
}

// The Desk has a button for this too, while it shows the sample.
pub fn erase(tab: BrowserTab, button: Str = "Erase the register") {
  tab.click(button)
  tab.click("Erase everything")
}
