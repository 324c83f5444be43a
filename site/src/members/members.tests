import test_tabs { css, open_tab }
import ../form_fields {
  employer_field, leaving_field, name_field, plan_field, shelf_field, standing_field,
}
import ../sample_pages { danas_page }
import ../steps { begin_adding, edit_details, log_item }

with test_tabs

test "the directory finds a company and its staff, or anyone by another name" {
  tab = open_tab("/members")
  tab.type("Search", "northlight films")
  expect tab.texts(css("tbody b")) == ["Northlight Films", "Alex Chen", "Margaret Doyle"]
  tab.type("Search", "moth")
  expect tab.texts(css("tbody td"))[1..] == ["Moth & Lamp", "B1", "2"]
  tab.click(css("tbody a"))
  expect tab.texts(css("#waiting b")) == ["Moth and Lamp", "Ms D Whitfield"]
  expect tab.texts(css("#plan p"))
    == ["Holds mail for 14 days, and forwards nothing. Mail is accepted for 14 days after leaving."]
}

test "a new company and its staff get mail at once" {
  tab = open_tab("/members")
  begin_adding(tab, "Bramble Books")
  expect tab.is_disabled("Save")
  tab.type(shelf_field, " c1")
  tab.click("Save")
  tab.click("Add staff")
  tab.type(name_field, "Nia Bevan")
  tab.click("Save")
  expect tab.texts(css("hgroup > *")) == ["Nia Bevan", "Bramble Books"]
  tab.click("Desk")
  log_item(tab, "N Bevan")
  expect tab.is_visible("No. 22 is on shelf C1, for Nia Bevan.")
}

test "a new plan or a last day applies to the mail on the shelf, unless it's canceled" {
  tab = open_tab(danas_page)
  tab.click("Edit")
  tab.type(plan_field, "Private office")
  tab.click("Cancel")
  expect tab.texts(css("#waiting .badge")) == ["Overdue", "Overdue"]
  edit_details(tab, plan_field, "Virtual office")
  expect tab.texts(css("#waiting .badge")) == ["Overdue", "Due soon"]
  edit_details(tab, leaving_field, "2027-01-01")
  expect tab.texts(css("#waiting .badge")) == ["To return", "To return"]
}

test "someone who joins a company keeps their other names" {
  tab = open_tab(danas_page)
  tab.click("Edit")
  tab.type(standing_field, "Staff of a company")
  expect tab.is_disabled("Save")
  tab.type(employer_field, "Kestrel Analytics")
  tab.click("Save")
  tab.click("Desk")
  log_item(tab, "Moth & Lamp")
  expect tab.is_visible("No. 22 is on shelf A4, for Dana Whitfield.")
}

test "an address with nobody at it says so" {
  expect open_tab("/members/99").is_visible("There's nobody in the register at this address.")
}
