import test_tabs { BrowserTab, css, open_tab, wait }
import ../form_fields { pickup_search }
import ../steps { call, log_item, pick }

with test_tabs

test "a pickup gathers a person's own mail, their company's and a friend's" {
  tab = open_tab("/")
  call(tab, "Priya Nair")
  expect tab.texts(css("legend")) == [
    "Their own mail · Shelf A1",
    "As staff of Fernwood Studio · Shelf A1",
    "As named collector for Samuel Okafor · Shelf A1",
  ]
  expect tab.texts(css("fieldset b")) == ["Priya Raman", "Greenhouse Design", "Slow Loaf Bakery"]
  expect tab.is_visible("Not theirs to collect, so leave on the shelf: No. 16.")
  tab.click("No. 5")
  tab.click("Hand over 2 items")
  expect tab.is_visible("Handed 2 items to Priya Nair.")

  call(tab, "Samuel Okafor")
  expect tab.texts(css("fieldset b")) == ["Greenhouse Design"]
  tab.press("escape")
  tab.click(css("#today b", text: "Slow Loaf Bakery"))
  expect tab.is_visible("Collected by Priya Nair on Mar 1, 2027.")
}

test "nobody is offered more than they're entitled to" {
  (name, label) = each(
    ("Alex Chen", "Northlight Films"),
    ("Leo Marsh", "Priya Raman"),
    ("Tomás Reyes", "Mr T Reyes, Fernwood Studio"),
  )
  tab = open_tab("/")
  call(tab, name)
  expect tab.texts(css("fieldset b")) == [label]
}

test "the list of people counts each one's items, and ticks don't pass between them" {
  tab = open_tab("/")
  call(tab, "Priya Nair")
  tab.click("No. 5")
  tab.click("Change person")
  counts = tab.texts(css(".expected .badge")).map(count => Text(count.first_bytes(1))).join(" ")
  expect counts == "1 1 2 2 1 2 1 3 1 2 1 2"
  tab.click(css(".expected b", text: "Samuel Okafor"))
  expect tab.is_checked("No. 5")
}

test "a pickup can start from the search" {
  tab = open_tab("/")
  tab.click("Pickup")
  pick(tab, pickup_search, "Leo")
  tab.click("Hand over 1 item")
  expect tab.is_visible("Handed 1 item to Leo Marsh.")
}

test "someone with no mail is told so" {
  tab = open_tab("/")
  tab.click("Pickup")
  pick(tab, pickup_search, "amara")
  expect tab.is_visible("There's nothing that they may collect today.")
  expect tab.is_disabled("Hand over 0 items")
}

test "two desks can't hand over one item, and a new arrival isn't ticked unseen" {
  (first, second) = (open_tab("/"), open_tab("/"))
  call(first, "Priya Nair")
  call(second, "Samuel Okafor")
  second.click("Hand over 2 items")
  log_item(second, "Priya Nair")
  expect first.texts(css("fieldset b")) == ["Priya Raman", "Priya Nair"]
  expect first.is_enabled("Hand over 1 item")
}

test "a collector's right runs out while the dialog is open" {
  tab = open_tab("/")
  call(tab, "Priya Nair")
  wait(5 * 24h)
  expect tab.texts(css("fieldset b")) == ["Priya Raman", "Greenhouse Design"]
  expect tab.is_enabled("Hand over 2 items")
}
