import test_tabs { css, open_tab }
import ../form_fields { label_field, remember_box }
import ../sample_pages { priyas_page }
import ../steps {
  add_member, add_to_kestrel, assignment, choose, correct_and_remember, log_and_remember, log_item,
  logged_today, open_item, picked_for, verdict,
}

with test_tabs

test "a remembered label is picked however it's written, and the ranking and history say why" {
  set_time_limit(2m)
  tab = open_tab("/")
  log_and_remember(tab, "The Director, Kestrel Analytics Ltd", "Kestrel Analytics")
  expect tab.is_visible("No. 22 is on shelf A4, for Kestrel Analytics. The label is remembered.")
  tab.type(label_field, "THE DIRECTOR  KESTREL ANALYTICS LTD.")
  expect tab.is_visible("One clear match.") and tab.texts(css(".fit")) == ["100%"]
  expect tab.texts(css(".candidate .badge")) == ["Remembered label"]
  expect verdict(tab) == "Shelf A4 · Hold until Apr 15, 2027"
  tab.press("enter")
  expect tab.is_visible("No. 23 is on shelf A4, for Kestrel Analytics.")
  expect picked_for(tab, "The Secretary, Kestrel Analytics Ltd") == "nobody"
  expect assignment(tab, 22) == "Assigned by hand to Kestrel Analytics."
  expect assignment(tab, 23)
    == "Matched automatically to Kestrel Analytics, as the label was remembered."
  expect assignment(tab, 9) == "Matched automatically to Kestrel Analytics."
}

test "a label isn't remembered without the tick, and Undo takes it back with its item" {
  set_time_limit(2m)
  tab = open_tab("/")
  tab.type(label_field, "Priya K Nair")
  choose(tab, "Priya Nair")
  tab.click("Log it")
  expect tab.is_visible("No. 22 is on shelf A1, for Priya Nair.")
  expect picked_for(tab, "Priya K Nair") == "nobody"
  log_and_remember(tab, "Priya K Nair", "Priya Nair")
  expect picked_for(tab, "Priya K Nair") == "Priya Nair" and logged_today(tab).size == 5
  tab.click("Undo")
  expect picked_for(tab, "Priya K Nair") == "nobody" and logged_today(tab).size == 4
}

test "only that label is remembered, even after a reload, and the next one's box is unticked" {
  set_time_limit(2m)
  tab = open_tab("/")
  log_and_remember(tab, "Priya K Nair", "Priya Nair")
  if each(true, false) { tab.reload() }
  expect picked_for(tab, "priya k. nair") == "Priya Nair" and not tab.is_visible(remember_box)
  for label in ["Priya J Nair", "Priya K Nair, Flat 2"] {
    expect picked_for(tab, label) == "nobody"
    tab.press("down")
    expect not tab.is_checked(remember_box)
    tab.click(remember_box)
  }
}

test "nothing is remembered with Decide later, even if the box was ticked first" {
  tab = open_tab("/")
  tab.type(label_field, "Pixel Orchard")
  expect not tab.is_visible(remember_box)
  choose(tab, "Owen")
  tab.click(remember_box)
  tab.click("Decide later")
  expect not tab.is_visible(remember_box)
  tab.click("Log it")
  expect tab.is_visible("No. 22 is in the unsorted tray.")
  expect picked_for(tab, "Pixel Orchard") == "nobody" and tab.count(css(".fit")) == 0
}

test "a label with no letters or digits can be logged, but not remembered" {
  tab = open_tab("/")
  tab.type(label_field, "???")
  choose(tab, "Owen")
  expect not tab.is_visible(remember_box)
  expect tab.is_visible("A label with no letters or digits can't be remembered.")
  tab.click("Log it")
  expect tab.is_visible("No. 22 is on shelf B3, for Owen Pryce.")
  expect picked_for(tab, "???") == "nobody"
}

test "a label that fits two members equally still asks once it's remembered, as the notice says" {
  (label, name, shelf) =
    each(("Alex Chen", "Alexandra Chen", "A4"), ("Northlight", "Northlight Capital", "A3"))
  tab = open_tab("/")
  log_and_remember(tab, label, name)
  expect tab.is_visible(
    "No. 22 is on shelf {shelf}, for {name}. The label is remembered. "
      + "It fits someone else too, so the Desk will still ask."
  )
  expect picked_for(tab, label) == "nobody" and tab.texts(css(".candidate b"))[0] == name
  expect tab.is_visible("2 names fit equally, so the choice is yours.")
  tab.press("enter")
  expect tab.is_visible("No. 23 is in the unsorted tray.")
}

test "overruling a remembered label without the tick leaves it where it was" {
  set_time_limit(2m)
  tab = open_tab("/")
  log_and_remember(tab, "Pixel Orchard", "Amara")
  tab.type(label_field, "Pixel Orchard")
  choose(tab, "Owen")
  tab.click("Log it")
  expect picked_for(tab, "Pixel Orchard") == "Amara Diallo"
  expect assignment(tab, 23) == "Assigned by hand to Owen Pryce."
}

test "a label that's remembered in an item's dialog leaves its twin in the tray" {
  set_time_limit(2m)
  tab = open_tab("/")
  for _ in 0..2 { log_item(tab, "Pixel Orchard") }
  correct_and_remember(tab, 22, "Amara")
  expect tab.is_visible("No. 22 is on shelf B4, for Amara Diallo. The label is remembered.")
  expect picked_for(tab, "Pixel Orchard") == "Amara Diallo"
  expect verdict(tab) == "Shelf B4 · Hold until Mar 31, 2027"
  tab.press("enter")
  expect tab.is_visible("No. 24 is on shelf B4, for Amara Diallo.")
  expect tab.texts(css("#unsorted small")).map(line => Text(line[..6]))
    == ["No. 18", "No. 20", "No. 23"]
}

test "remembering a label for someone else moves it, and one Undo takes back both changes" {
  set_time_limit(2m)
  tab = open_tab("/")
  log_and_remember(tab, "Pixel Orchard", "Amara")
  log_item(tab, "pixel orchard")
  correct_and_remember(tab, 23, "Owen")
  expect tab.is_visible(
    "No. 23 is on shelf B3, for Owen Pryce. "
      + "The label is remembered, and has moved from Amara Diallo."
  )
  expect picked_for(tab, "Pixel Orchard") == "Owen Pryce"
  tab.click("Undo")
  expect picked_for(tab, "Pixel Orchard") == "Amara Diallo"
  expect assignment(tab, 23).starts_with("Matched automatically to Amara Diallo,")
}

test "a dialog's tick goes when it's canceled, and saves nothing with Decide later" {
  tab = open_tab("/")
  for button in ["Cancel", "Save"] {
    tab.click(css("#today b", text: "Peggy Doyle"))
    expect not tab.is_visible(remember_box)
    choose(tab, "Owen")
    expect not tab.is_checked(remember_box)
    tab.click(remember_box)
    if button == "Save" { tab.click("Decide later") }
    tab.click(button)
  }

  expect tab.is_visible("No. 21 is in the unsorted tray.")
  expect picked_for(tab, "Peggy Doyle") == "Margaret Doyle"
}

test "a forgotten tick can be added in the item's dialog" {
  set_time_limit(2m)
  tab = open_tab("/")
  tab.type(label_field, "Priya K Nair")
  tab.press("down")
  tab.press("enter")
  open_item(tab, 22)
  expect tab.is_disabled("Save")
  tab.click(remember_box)
  tab.click("Save")
  expect picked_for(tab, "Priya K Nair") == "Priya Nair"
}

test "if two tabs remember one label, the later one moves it, even if it hadn't heard" {
  set_time_limit(2m)
  (tab, elsewhere) = (open_tab("/"), open_tab("/", browser: "elsewhere"))
  tab.type(label_field, "Pixel Orchard")
  choose(tab, "Owen")
  tab.click(remember_box)
  log_and_remember(elsewhere, "Pixel Orchard", "Amara")
  newer = elsewhere.stored(:unsent, "mailroom")
  tab.store(:unsent, "mailroom", newer, is_heard: each(true, false))
  tab.click("Log it")
  expect tab.screen().contains("has moved from Amara Diallo.")
  expect picked_for(tab, "Pixel Orchard") == "Owen Pryce" and tab.count(css(".fit")) == 1
}

test "a remembered label asks if its names fit two members equally, however weakly" {
  set_time_limit(2m)
  (label, name, shelf) = each(
    ("Alex Chen, Flat 2", "Alexandra Chen", "A4"),
    ("The Director, Northlight", "Northlight Films", "A2"),
  )
  tab = open_tab("/")
  log_and_remember(tab, label, name)
  expect tab.is_visible(
    "No. 22 is on shelf {shelf}, for {name}. The label is remembered. "
      + "It fits someone else too, so the Desk will still ask."
  )
  expect picked_for(tab, label) == "nobody"
  expect tab.is_visible("2 names fit this remembered label equally, so the choice is yours.")
  tab.press("enter")
  expect tab.is_visible("No. 23 is in the unsorted tray.")
}

test "a remembered label asks once a namesake joins, and stays remembered" {
  set_time_limit(2m)
  tab = open_tab("/")
  log_and_remember(tab, "Priya K Nair", "Priya Nair")
  expect picked_for(tab, "Priya K Nair") == "Priya Nair"
  add_to_kestrel(tab, "Priya Nair")
  expect picked_for(tab, "Priya K Nair") == "nobody"
  tab.visit(priyas_page)
  expect tab.texts(css("h1, #labels b")) == ["Priya Nair", "Priya K Nair"]
}

test "a company's remembered label asks once the person on it joins" {
  set_time_limit(2m)
  label = "Jo Bloggs, Finance Director, Kestrel Analytics"
  tab = open_tab("/")
  log_and_remember(tab, label, "Kestrel Analytics")
  expect picked_for(tab, label) == "Kestrel Analytics"
  add_to_kestrel(tab, "Jo Bloggs")
  expect picked_for(tab, label) == "nobody"
  expect tab.texts(css(".candidate b")) == ["Kestrel Analytics", "Jo Bloggs"]
  expect tab.is_visible("It may be someone's own mail, so the choice is yours.")
}

test "a company's remembered label asks if it says Private, but not for a title in its own name" {
  set_time_limit(2m)
  tab = open_tab("/")
  log_and_remember(tab, "Private, Kestrel Analytics", "Kestrel Analytics")
  expect tab.is_visible(
    "No. 22 is on shelf A4, for Kestrel Analytics. The label is remembered. "
      + "It may be someone's own mail, so the Desk will still ask."
  )
  expect picked_for(tab, "Private, Kestrel Analytics") == "nobody"
  expect tab.is_visible("It may be someone's own mail, so the choice is yours.")
  add_member(tab, "Dr Bike")
  tab.click("Desk")
  log_and_remember(tab, "The Manager, Dr Bike", "Dr Bike")
  expect picked_for(tab, "The Manager, Dr Bike") == "Dr Bike"
}

test "a label that's remembered for a person is picked, even if it fits their company better" {
  set_time_limit(2m)
  tab = open_tab("/")
  log_and_remember(tab, "Accounts Payable, Northlight Films", "Margaret Doyle")
  expect picked_for(tab, "Accounts Payable, Northlight Films") == "Margaret Doyle"
}

test "everyone who ties for a remembered label is listed, however many they are" {
  set_time_limit(2m)
  tab = open_tab("/")
  for _ in 0..4 { add_to_kestrel(tab, "Owen Pryce") }
  tab.click("Desk")
  log_and_remember(tab, "Owen Pryce, Flat 2", "Amara")
  expect picked_for(tab, "Owen Pryce, Flat 2") == "nobody"
  expect tab.is_visible("5 names fit this remembered label equally, so the choice is yours.")
  expect tab.count(css(".candidate b", text: "Owen Pryce")) == 5
}

test "a label with a title asks once it's moved to a company, until that's undone" {
  set_time_limit(2m)
  tab = open_tab("/")
  log_and_remember(tab, "Ms Bloggs", "Ibrahim Sule")
  expect picked_for(tab, "Ms Bloggs") == "Ibrahim Sule"
  log_and_remember(tab, "Ms Bloggs", "Kestrel Analytics")
  expect tab.is_visible(
    "No. 23 is on shelf A4, for Kestrel Analytics. "
      + "The label is remembered, and has moved from Ibrahim Sule. "
      + "It may be someone's own mail, so the Desk will still ask."
  )
  expect picked_for(tab, "Ms Bloggs") == "nobody"
  tab.click("Undo")
  expect picked_for(tab, "Ms Bloggs") == "Ibrahim Sule"
}

test "with two reasons to ask, the Desk goes by the scores, and the notice by the names" {
  set_time_limit(2m)
  (label, on_the_desk, in_the_notice) = each(
    ("Priya Nair", "2 names fit equally", "It may be someone's own mail"),
    ("Priya Niar", "It's close", "It may be someone's own mail"),
    ("Mr Alex Chen", "3 names fit equally", "It fits someone else too"),
  )
  tab = open_tab("/")
  log_and_remember(tab, label, "Kestrel Analytics")
  expect tab.screen().contains("{in_the_notice}, so the Desk will still ask.")
  expect picked_for(tab, label) == "nobody"
  expect tab.is_visible("{on_the_desk}, so the choice is yours.")
}
