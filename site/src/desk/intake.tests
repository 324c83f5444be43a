import json
import test_tabs { BrowserTab, css, open_tab, role }
import ../form_fields { alias_field, label_field, recipient_search }
import ../rules/contacts { Contact }
import ../rules/fixtures { dana, everyone, register_of }
import ../sample_pages { danas_page }
import ../saving/saved { Saved }
import ../steps { add_member, add_to_kestrel, choose, picked_for, verdict }

with test_tabs

fn desk_with(label: Str) -> BrowserTab {
  tab = open_tab("/")
  tab.type(label_field, label)
  tab
}

test "a clear match is logged with Enter, and the envelope is ready for the next" {
  tab = desk_with("Peggy Doyle, Northlight Films")
  expect tab.texts(css(".candidate b"))
    == ["Margaret Doyle", "Northlight Films", "Northlight Capital"]
  expect tab.texts(css(".fit")) == ["100%", "50%", "25%"]
  expect tab.texts(css(".candidate .badge")) == ["Nickname: Peggy"]
  expect tab.is_visible("One clear match.")
  expect verdict(tab) == "Shelf A2 · Hold until Apr 15, 2027"
  tab.press("enter")
  tab.press("enter")
  expect tab.is_visible("No. 22 is on shelf A2, for Margaret Doyle.")
  expect tab.value(label_field) == "" and tab.is_focused(label_field)
}

test "Enter leaves a tie unassigned" {
  tab = desk_with("Alex Chen")
  expect tab.is_visible("2 names fit equally, so the choice is yours.")
  expect tab.is_checked("Decide later")
  tab.press("enter")
  expect tab.is_visible("No. 22 is in the unsorted tray.")
}

test "Enter doesn't take the best of several guesses, or the only one" {
  tab = desk_with(each("Fernwod Studio", "Jo Bloggs, Northlight Films", "Owen"))
  expect tab.is_visible("No exact match, so the choice is yours.")
  expect tab.is_checked("Decide later") and verdict(tab) == "Unsorted tray"
  tab.press("enter")
  expect tab.is_visible("No. 22 is in the unsorted tray.")
}

test "Enter leaves a near tie unassigned" {
  tab = open_tab(danas_page)
  tab.type(alias_field, "Owen Price")
  tab.click("Add name")
  tab.click("Desk")
  tab.type(label_field, "Owen Pryce")
  expect tab.texts(css(".fit")) == ["100%", "85%"]
  expect tab.is_visible("It's close, so the choice is yours.")
  expect tab.is_checked("Decide later") and verdict(tab) == "Unsorted tray"
  tab.press("enter")
  expect tab.is_visible("No. 22 is in the unsorted tray.")
}

test "a namesake that another tab has only just added still makes a tie" {
  namesakes = register_of(List.filled(2, everyone()[dana]))
  tab = desk_with("Dana Whitfield")
  tab.store(:unsent, "mailroom", json.encode(Saved { register: namesakes }), is_heard: false)
  expect tab.is_visible("One clear match.")
  tab.press("enter")
  expect tab.is_visible("No. 1 is in the unsorted tray.")
}

test "the arrows settle a tie" {
  tab = desk_with("Alex Chen")
  for _ in 0..3 { tab.press("down") }
  tab.press("enter")
  expect tab.is_visible("No. 22 is on shelf A4, for Alexandra Chen.")
}

test "a choice is dropped when the label changes" {
  tab = desk_with("Alex Chen")
  tab.press("down")
  expect verdict(tab).starts_with("Shelf A2")
  tab.type(label_field, "Northlight")
  expect verdict(tab) == "Unsorted tray"
}

test "the manager can overrule a match" {
  tab = desk_with("Peggy Doyle")
  choose(tab, "nobody at all")
  tab.type(recipient_search, "moth")
  tab.click(role(:option))
  expect verdict(tab) == "Shelf B1 · Hold until Mar 15, 2027"
  tab.click("Decide later")
  tab.click("Log it")
  expect tab.is_visible("No. 22 is in the unsorted tray.")
}

test "the verdict follows the recipient and the kind of item" {
  tab = desk_with("Paper Crane Press")
  expect verdict(tab) == "Shelf B2 · Forward to The Old Chapel, St Ives TR26 1HT"
  tab.click("Parcel")
  expect tab.is_visible("Personal mail. The Resident desk plan doesn't forward parcels.")
  tab.type(label_field, "Tomas Reyes")
  expect verdict(tab) == "Shelf A1 · Return to sender"
}

test "a candidate's row shows when they left, and a bar as long as their score" {
  tab = desk_with("R Lindqvist")
  expect tab.texts(css(".candidate small")) == ["Kestrel Analytics · left Aug 13, 2026"]
  expect (tab.attribute(css(".track span"), "style") else "").contains("75%")
}

test "every name in a tie is listed, however many there are" {
  namesakes = register_of(List.filled(6, everyone()[dana]))
  tab = desk_with("Dana Whitfield")
  tab.store(:unsent, "mailroom", json.encode(Saved { register: namesakes }))
  expect tab.is_visible("6 names fit equally, so the choice is yours.")
  expect tab.count(css(".fit")) == 6
}

test "a second exact match is listed, however many guesses score more" {
  names = ["D Whitfield"] + List.filled(4, "D Whitfieldson") + ["Dana Whitfield"]
  book = register_of(names.map(name => Contact { ..everyone()[dana], name }))
  tab = desk_with("D Whitfield")
  tab.store(:unsent, "mailroom", json.encode(Saved { register: book }))
  expect tab.is_visible("It's close, so the choice is yours.") and tab.is_checked("Decide later")
  expect tab.texts(css(".fit")) == ["100%", "80%", "80%", "80%", "75%"]
}

test "half of a hyphenated name ranks its owner, and the Desk asks" {
  set_time_limit(3m)
  (anna, min_jun, maria) = ("Anna Smith-Jones", "Min-jun Kim", "María García López")
  tab = open_tab("/")
  for name in [anna, min_jun, maria] { add_to_kestrel(tab, name) }
  halves = [("Anna Jones", anna), ("Mrs A Jones", anna), ("Anna Smith", anna), ("Min Kim", min_jun)]
  for (label, name) in halves {
    expect picked_for(tab, label) == "nobody" and tab.texts(css(".candidate b"))[0] == name
  }

  for label in ["Anna Smith Jones", "A Smith-Jones"] { expect picked_for(tab, label) == anna }
  for label in ["Min Jun Kim", "M Kim"] { expect picked_for(tab, label) == min_jun }
  expect picked_for(tab, "María López") == maria
}

test "Care and Co are names, except in 'care of' and after a company's name" {
  set_time_limit(2m)
  tab = open_tab("/")
  add_member(tab, "Bluebird Ltd")
  for label in ["Mr Sam Care", "Mr Sam Co", "Bluebird Care Ltd"] {
    expect picked_for(tab, label) == "nobody"
  }

  expect picked_for(tab, "Bluebird Limited") == "Bluebird Ltd"
  expect picked_for(tab, "Kestrel Analytics & Co") == "Kestrel Analytics"
  expect picked_for(tab, "Priya Nair, care of Fernwood Studio") == "Priya Nair"
}

test "a company is picked for its own name, even one with Care, Co or a title in it" {
  set_time_limit(2m)
  names: List<Text> = each(["Personal Care Ltd", "Dr Bike"], ["The Care Co"])
  tab = open_tab("/")
  for name in names { add_member(tab, name) }
  for name in names {
    expect picked_for(tab, name) == name and picked_for(tab, "Private, {name}") == "nobody"
  }
}

test "two companies that differ only by a title or Co tie, and each is first for its own name" {
  set_time_limit(2m)
  names = ["Personal Care Ltd", "The Care Co"]
  tab = open_tab("/")
  for name in names { add_member(tab, name) }
  for name in names {
    expect picked_for(tab, name) == "nobody" and tab.texts(css(".candidate b"))[0] == name
    expect tab.texts(css(".fit")) == ["100%", "100%"]
    expect tab.is_visible("2 names fit equally, so the choice is yours.")
  }
}
