import test_tabs { BrowserTab, css, open_tab }
import ../form_fields { email_field, label_field, name_field, shelf_field, standing_field }
import ../sample_pages {
  alexandras_page, alexs_page, danas_page, kestrels_page, leos_page, owens_page, tomas_page,
}
import ../steps { begin_adding, edit_details, log_item }

with test_tabs

fn other_names(tab: BrowserTab) -> List<Text> { tab.texts(css("#names b, #names small")) }

test "mail in a member's old name still waits, until that name is removed" {
  (page, desk) = (open_tab(alexs_page), open_tab("/"))
  edit_details(page, name_field, "Alex Morgan")
  desk.type(label_field, "Alex Chen")
  expect desk.is_visible("2 names fit equally, so the choice is yours.")
  expect desk.texts(css(".candidate b"))[..2].sorted() == ["Alex Morgan", "Alexandra Chen"]
  expect other_names(page) == ["Alex Chen", "Past name"]
  log_item(desk, "Alex Morgan")
  expect desk.is_visible("No. 22 is on shelf A2, for Alex Morgan.")
  log_item(desk, "Alex Chen, Northlight Films")
  expect desk.is_visible("No. 23 is on shelf A2, for Alex Morgan.")
  page.click("Remove Alex Chen")
  log_item(desk, "Alex Chen")
  expect desk.is_visible("No. 24 is on shelf A4, for Alexandra Chen.")
}

test "a nickname still goes with the old surname" {
  tab = open_tab(alexandras_page)
  edit_details(tab, name_field, "Alexandra Morgan")
  tab.click("Desk")
  log_item(tab, "Alex Chen")
  expect tab.is_visible("No. 22 is in the unsorted tray.")
  log_item(tab, each("Alexandra Chen", "Alex Chen, Kestrel Analytics"))
  expect tab.is_visible("No. 23 is on shelf A4, for Alexandra Morgan.")
}

test "a company keeps its old name too" {
  tab = open_tab(kestrels_page)
  edit_details(tab, name_field, "Merlin Data")
  expect other_names(tab) == ["DataHawk", "Past name", "Kestrel Analytics", "Past name"]
  tab.click("Desk")
  log_item(tab, "Kestrel Analytics")
  expect tab.is_visible("No. 22 is on shelf A4, for Merlin Data.")
}

test "Undo takes back both the new name and the past one" {
  tab = open_tab(kestrels_page)
  edit_details(tab, name_field, "Merlin Data")
  tab.click("Undo")
  expect tab.texts(css("h1, #names b")) == ["Kestrel Analytics", "DataHawk"]
}

test "no name is gained by a change of accents or of shelf, or by a visitor" {
  tab = open_tab(tomas_page)
  edit_details(tab, name_field, "Tomas Reyes")
  expect tab.texts(css("h1, #names b")) == ["Tomas Reyes"]

  tab.visit(danas_page)
  edit_details(tab, shelf_field, "C1")
  expect tab.texts(css("#plan h2, #names b")) == ["Moth & Lamp", "Hot desk · Shelf C1"]

  tab.visit(leos_page)
  edit_details(tab, name_field, "Leo March")
  tab.click("Members")
  tab.type("Search", "leo")
  expect tab.texts(css("tbody b")) == ["Leo March"]
  expect tab.texts(css("tbody td"))[1] == ""
}

test "an email address is refused unless it's one address, and a blank removes it" {
  tab = open_tab(owens_page)
  expect tab.texts(css("#email")) == ["owen.pryce@example.com"]
  tab.click("Edit")
  for bad in ["owen", "owen@example.com, dana@example.com"] {
    tab.type(email_field, bad)
    expect tab.is_disabled("Save") and tab.has_text(css("dialog .danger"), "needs one @")
  }

  tab.type(email_field, " Owen@bikes.example ")
  tab.click("Save")
  expect tab.texts(css("#email")) == ["Owen@bikes.example"]
  edit_details(tab, name_field, "Owen Ash")
  expect tab.texts(css("#email")) == ["Owen@bikes.example"]
  edit_details(tab, email_field, "")
  expect tab.count(css("#email, dialog")) == 0
}

test "someone new is added with their email address, unless they turn out to be a visitor" {
  (standing, kept) = each(("A member in their own right", 1), ("A visitor who only collects", 0))
  tab = open_tab("/members")
  begin_adding(tab, "Nina Cole")
  tab.type(shelf_field, "C1")
  tab.type(email_field, "nina@example.com")
  tab.type(standing_field, standing)
  tab.click("Save")
  expect tab.texts(css("h1")) == ["Nina Cole"]
  expect tab.count(css("#email", text: "nina@example.com")) == kept
}
