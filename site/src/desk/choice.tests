import test_tabs { css, open_tab }
import ../steps { assignment, choose, log_and_remember, logged_today, picked_for, remember_box }

with test_tabs

test "a remembered label is picked however it's written, and the ranking and history say why" {
  set_time_limit(2m)
  tab = open_tab("/")
  log_and_remember(tab, "The Director, Kestrel Analytics Ltd", "Kestrel Analytics")
  expect tab.is_visible("No. 22 is on shelf A4, for Kestrel Analytics. The label is remembered.")
  tab.type("What's on the label?", "THE DIRECTOR  KESTREL ANALYTICS LTD.")
  expect tab.is_visible("One clear match.") and tab.texts(css(".fit")) == ["100%"]
  expect tab.texts(css(".candidate .badge")) == ["Remembered label"]
  expect tab.texts(css(".verdict b")) == ["Shelf A4 · Hold until Apr 15, 2027"]
  tab.press("enter")
  expect tab.is_visible("No. 23 is on shelf A4, for Kestrel Analytics.")
  expect picked_for(tab, "The Secretary, Kestrel Analytics Ltd") == "nobody"
  expect assignment(tab, 22) == "Assigned by hand to Kestrel Analytics."
  expect assignment(tab, 23)
    == "Matched automatically to Kestrel Analytics, as the label was remembered."
  expect assignment(tab, 9) == "Matched automatically to Kestrel Analytics."
}

test "a label isn't remembered without the tick, and Undo takes it back with its item" {
  set_time_limit(2m)
  tab = open_tab("/")
  tab.type("What's on the label?", "Priya K Nair")
  choose(tab, "Priya Nair")
  tab.click("Log it")
  expect tab.is_visible("No. 22 is on shelf A1, for Priya Nair.")
  expect picked_for(tab, "Priya K Nair") == "nobody"
  log_and_remember(tab, "Priya K Nair", "Priya Nair")
  expect picked_for(tab, "Priya K Nair") == "Priya Nair" and logged_today(tab).size == 5
  tab.click("Undo")
  expect picked_for(tab, "Priya K Nair") == "nobody" and logged_today(tab).size == 4
}

test "only that label is remembered, even after a reload, and the next one's box is unticked" {
  set_time_limit(2m)
  tab = open_tab("/")
  log_and_remember(tab, "Priya K Nair", "Priya Nair")
  if each(true, false) { tab.reload() }
  expect picked_for(tab, "priya k. nair") == "Priya Nair" and not tab.is_visible(remember_box)
  for label in ["Priya J Nair", "Priya K Nair, Flat 2"] {
    expect picked_for(tab, label) == "nobody"
    tab.press("down")
    expect not tab.is_checked(remember_box)
    tab.click(remember_box)
  }
}

test "nothing is remembered with Decide later, even if the box was ticked first" {
  tab = open_tab("/")
  tab.type("What's on the label?", "Pixel Orchard")
  expect not tab.is_visible(remember_box)
  choose(tab, "Owen")
  tab.click(remember_box)
  tab.click("Decide later")
  expect not tab.is_visible(remember_box)
  tab.click("Log it")
  expect tab.is_visible("No. 22 is in the unsorted tray.")
  expect picked_for(tab, "Pixel Orchard") == "nobody" and tab.count(css(".fit")) == 0
}

test "a label with no letters or digits can be logged, but not remembered" {
  tab = open_tab("/")
  tab.type("What's on the label?", "???")
  choose(tab, "Owen")
  expect not tab.is_visible(remember_box)
  expect tab.is_visible("A label with no letters or digits can't be remembered.")
  tab.click("Log it")
  expect tab.is_visible("No. 22 is on shelf B3, for Owen Pryce.")
  expect picked_for(tab, "???") == "nobody"
}

test "a label that fits two members equally still asks once it's remembered, as the notice says" {
  (label, name, shelf) =
    each(("Alex Chen", "Alexandra Chen", "A4"), ("Northlight", "Northlight Capital", "A3"))
  tab = open_tab("/")
  log_and_remember(tab, label, name)
  expect tab.is_visible(
    "No. 22 is on shelf {shelf}, for {name}. The label is remembered. "
      + "It fits someone else too, so the Desk will still ask."
  )
  expect picked_for(tab, label) == "nobody" and tab.texts(css(".candidate b"))[0] == name
  expect tab.is_visible("2 names fit equally, so the choice is yours.")
  tab.press("enter")
  expect tab.is_visible("No. 23 is in the unsorted tray.")
}

test "overruling a remembered label without the tick leaves it where it was" {
  set_time_limit(2m)
  tab = open_tab("/")
  log_and_remember(tab, "Pixel Orchard", "Amara")
  tab.type("What's on the label?", "Pixel Orchard")
  choose(tab, "Owen")
  tab.click("Log it")
  expect picked_for(tab, "Pixel Orchard") == "Amara Diallo"
  expect assignment(tab, 23) == "Assigned by hand to Owen Pryce."
}
