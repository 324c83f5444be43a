import test_tabs { BrowserTab, css, open_tab, wait }
import ../form_fields { leaving_field }
import ../sample_pages { danas_page, owens_page }
import ../steps { edit_details, later_history, mark_as_sent, open_item, told }

with test_tabs

fn ways_back(tab: BrowserTab) -> List<Text> { tab.texts(css("dialog .apart")) }

test "an item that can't simply be returned says what it's waiting for" {
  set_time_limit(2m)
  (number, reason, name) = each(
    (5, "It's overdue, and is waiting for its final warning to be sent.", "Fernwood Studio"),
    (
      10,
      "It's waiting to be collected until Mar 25, 2027, and then needs a final warning.",
      "Priya Nair",
    ),
    (13, "It's waiting to be forwarded.", "Northlight Capital"),
  )
  tab = open_tab("/")
  open_item(tab, number)
  expect tab.texts(css("#wait")) == ["{reason} For now, it can go back only if {name} refuses it."]
  expect ways_back(tab) == ["Return as refused"]
}

test "an item that has had its warning gives the day from which it may be returned" {
  tab = open_tab("/")
  mark_as_sent(tab, "Dana Whitfield")
  wait(6 * 24h)
  tab.visit(danas_page)
  tab.click(css("#waiting b", text: "Ms D Whitfield"))
  expect tab.has_text(
    css("#wait"),
    "the warning of Mar 1, 2027 to run out, and may be returned from Mar 8, 2027.",
  )
  expect ways_back(tab) == ["Return as refused"]
  wait(24h)
  expect ways_back(tab) == ["Return to sender"] and tab.count(css("#wait")) == 0
}

test "an item that's held until the grace ends isn't said to need a warning" {
  set_time_limit(2m)
  tab = open_tab(owens_page)
  edit_details(tab, leaving_field, "2027-02-16")
  tab.click(css("#waiting b", text: "Canal Bikes"))
  expect tab.has_text(css("#wait"), "collected until Mar 2, 2027, when their grace ends.")
}

test "a refused item is returned, says so in its history, and leaves its message" {
  set_time_limit(2m)
  tab = open_tab("/")
  expect told(tab, "Priya Nair").size == 1
  open_item(tab, 10)
  tab.click("Return as refused")
  expect tab.texts(css("tbody tr:has(button) .badge")).count(badge => badge == "Returned") == 1
  expect later_history(tab, 10)
    == ["Refused by Priya Nair, and returned to its sender on Mar 1, 2027."]
  expect told(tab, "Priya Nair") == []
}

test "mail that's marked for return, or unsorted, goes back with no warning" {
  set_time_limit(2m)
  tab = open_tab("/")
  open_item(tab, each(16, 20))
  tab.click("Return to sender")
  expect tab.is_visible("Returned 1 item.")
}

test "choosing Decide later, without saving it, doesn't let someone's mail go back" {
  tab = open_tab("/")
  tab.click(css("#today b", text: "Peggy Doyle"))
  tab.click("Decide later")
  expect ways_back(tab) == ["Return as refused"]
}

fn stamped(tab: BrowserTab) -> List<Text> { tab.texts(css("dialog .stamp, dialog .verdict b")) }

test "an overdue item is stamped as overdue, and only a held one in green" {
  set_time_limit(2m)
  tab = open_tab("/")
  open_item(tab, 7)
  expect stamped(tab) == ["Overdue", "Shelf B1 · Its hold ended on Feb 24, 2027"]
  expect tab.count(css("dialog .hold")) == 0
  open_item(tab, 10)
  expect stamped(tab) == ["Hold", "Shelf A1 · Hold until Mar 25, 2027"]
  expect tab.count(css("dialog .hold")) == 1
}

test "the stamp changes on the day after the hold's last" {
  tab = open_tab(owens_page)
  tab.click(css("#waiting b", text: "Canal Bikes"))
  wait(2 * 24h)
  expect stamped(tab) == ["Hold", "Shelf B3 · Hold until Mar 3, 2027"]
  wait(24h)
  expect stamped(tab) == ["Overdue", "Shelf B3 · Its hold ended on Mar 3, 2027"]
}
