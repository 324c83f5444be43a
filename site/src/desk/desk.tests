import test_tabs { css, open_tab }
import ../form_fields { label_field }
import ../sample_pages { yukis_page }
import ../steps { choose, log_item, logged_today }

with test_tabs

test "a new item heads today's list, with its sender and kind" {
  tab = open_tab("/")
  tab.type("From", " Inkwell ")
  tab.click("Packet")
  log_item(tab, "Yuki Tanaka")
  expect logged_today(tab)
    == ["Yuki Tanaka", "Peggy Doyle", "Jo Bloggs, Kestrel Analytics", "Slow Loaf Bakery"]
  expect tab.texts(css("#today .badge")) == ["To forward", "Held", "Unsorted", "Held"]
  expect tab.is_visible("No. 22 · Packet from Inkwell")
  log_item(tab, "Yuki Tanaka")
  expect tab.is_visible("No. 23 · Letter")
}

test "the unsorted tray is emptied by assigning one item and returning the other" {
  tab = open_tab("/")
  tab.click(css("#unsorted b", text: "Northlight"))
  expect tab.is_disabled("Save")
  tab.click(css(".candidate b", text: "Northlight Films"))
  tab.click("Save")
  expect tab.is_visible("No. 18 is on shelf A2, for Northlight Films.")
  tab.click(css("#unsorted button"))
  tab.click("Return to sender")
  expect tab.is_visible("Every item has a recipient.")
  tab.click(css("#today .badge", text: "Returned"))
  expect tab.texts(css(".history li"))
    == ["Received on Mar 1, 2027.", "Returned to its sender on Mar 1, 2027."]
  expect not tab.is_visible("Save")
}

test "a correction counts only once it's saved" {
  tab = open_tab("/")
  (button, record) = each(
    ("Cancel", "Matched automatically to Margaret Doyle."),
    ("Save", "Assigned by hand to Owen Pryce."),
  )
  tab.click(css("#today b", text: "Peggy Doyle"))
  choose(tab, "owen")
  tab.click(button)
  tab.click(css("#today b", text: "Peggy Doyle"))
  expect tab.texts(css(".history li"))[1] == record
}

test "an item's record says whether the page or the manager chose its recipient" {
  (label, record) = each(
    ("Owen Pryce", "Matched automatically to Owen Pryce."),
    ("Owen", "Assigned by hand to Owen Pryce."),
  )
  tab = open_tab("/")
  tab.type(label_field, label)
  if tab.is_checked("Decide later") { tab.press("down") }
  tab.press("enter")
  tab.click(css("#today b", text: label))
  expect tab.texts(css(".history li"))[1] == record
}

test "an item's verdict goes by its own kind, and the day that it came" {
  tab = open_tab(yukis_page)
  tab.click(css("#waiting b", text: "Paper Crane Press"))
  expect tab.texts(css("dialog .verdict b")) == ["Shelf B2 · Hold until Mar 27, 2027"]
}
