import test_tabs { css, open_tab, wait }
import ../sample_pages { rosas_page }
import ../steps { call }

with test_tabs

test "a bundle is sent once, and its slip lists what was in it" {
  tab = open_tab("/outgoing")
  expect tab.texts(css(".bundle strong")) == ["Northlight Capital", "Yuki Tanaka", "Rosa Lindqvist"]
  expect tab.texts(css(".bundle small")).map(line => Text(line.first_bytes(6)))
    == ["No. 13", "No. 17", "No. 14", "No. 15"]
  tab.click("Send bundle to Northlight Capital")
  expect tab.texts(css(".bundle strong")) == ["Yuki Tanaka", "Rosa Lindqvist"]
  expect tab.texts(css("tbody td"))[..5]
    == ["Northlight Capital", "4 Exchange Square, Manchester M3 1BD", "Mar 1, 2027", "2", "Slip 2"]
  tab.click("Slip 2")
  expect tab.texts(css("dialog small"))
    == ["No. 13 · Letter from HMRC", "No. 17 · Packet from Hart & Vane Solicitors"]
}

test "a bundle that waits until moving day goes to the new address, and an old one keeps its own" {
  tab = open_tab("/outgoing")
  wait(4 * 24h)
  expect tab.texts(css(".bundle address span"))[0] == "4 Exchange Square"
  wait(24h)
  tab.click("Send bundle to Northlight Capital")
  (slip, street) = each(("Slip 1", "4 Exchange Square"), ("Slip 2", "88 Queen Street"))
  tab.click(slip)
  expect tab.texts(css("dialog address span"))[0] == street
}

test "a double click doesn't send the bundle that slides under the pointer" {
  tab = open_tab("/outgoing")
  tab.click("Send bundle to Northlight Capital")
  tab.click("Send bundle to Yuki Tanaka")
  expect tab.count(css(".bundle")) == 2
  wait(1s)
  tab.click("Send bundle to Yuki Tanaka")
  expect tab.count(css(".bundle")) == 1
}

test "an item that's collected in person leaves its bundle" {
  tab = open_tab("/outgoing")
  call(tab, "Yuki Tanaka")
  tab.click("Hand over 2 items")
  expect tab.texts(css(".bundle strong")) == ["Northlight Capital", "Rosa Lindqvist"]
  expect tab.is_visible("Nothing is held back.")
}

test "what's returned or held back comes with its reason" {
  tab = open_tab("/outgoing")
  expect tab.texts(css("#returns b, #returns .reason"))
    == ["Mr T Reyes, Fernwood Studio", "They left more than 90 days ago."]
  expect tab.texts(css("#stuck b, #stuck .reason"))
    == ["Paper Crane Press", "The Resident desk plan doesn't forward parcels."]
  tab.click("Return No. 16")
  expect tab.is_visible("Nothing has to go back.")
}

test "a slip has the whole address, under the addressee's own name" {
  tab = open_tab("/outgoing")
  tab.click("Send bundle to Rosa Lindqvist")
  tab.click("Slip 2")
  expect tab.texts(css("dialog address > *"))
    == ["Rosa Lindqvist", "17 Harbour View", "Whitby YO21 3EX"]
}

test "mail with no address to go to is listed as held back" {
  tab = open_tab(rosas_page)
  tab.click("Remove 17 Harbour View, Whitby YO21 3EX")
  tab.click("Outgoing")
  expect tab.texts(css("#stuck b")) == ["Paper Crane Press", "Rosa Lindqvist c/o Kestrel"]
}
