import test_tabs { BrowserTab, css, open_tab }
import ../steps {
  assignment, correct_and_remember, download_backup, erase, first_version_backup, log_and_remember,
  log_item, picked_for, restore_backup, verdict,
}

with test_tabs

fn listed_for(tab: BrowserTab, name: Str) -> List<Text> {
  tab.click("Members")
  tab.click(css("tbody a", showing: name))
  tab.texts(css("#labels b"))
}

test "a recipient's page lists their own labels once each, until one is undone" {
  set_time_limit(2m)
  tab = open_tab("/")
  log_and_remember(tab, "The Editor", "Priya Nair")
  log_and_remember(tab, "The Studio Manager", "Fernwood Studio")
  log_and_remember(tab, "THE EDITOR", "Priya Nair")
  expect tab.is_visible("No. 24 is on shelf A1, for Priya Nair. The label is remembered.")
  log_and_remember(tab, "Priya K Nair", "Priya Nair")
  expect listed_for(tab, "Priya Nair") == ["Priya K Nair", "THE EDITOR"]
  tab.click("Undo")
  expect tab.texts(css("#labels b")) == ["THE EDITOR"]
  tab.click(css("#plan a"))
  expect tab.texts(css("h1, #labels b")) == ["Fernwood Studio", "The Studio Manager"]
}

test "a label moves to another page and is removed, and the items that it matched stay as they are" {
  set_time_limit(3m)
  tab = open_tab("/")
  for _ in 0..2 { log_item(tab, "Pixel Orchard") }
  correct_and_remember(tab, 22, "Amara")
  tab.click("Desk")
  log_item(tab, "Pixel Orchard")
  correct_and_remember(tab, 24, "Owen")
  expect tab.screen().contains("has moved from Amara Diallo.")
  expect listed_for(tab, "Amara Diallo") == []
  tab.click("Desk")
  log_item(tab, "Pixel Orchard")
  expect listed_for(tab, "Owen Pryce") == ["Pixel Orchard"]

  tab.click("Remove the label Pixel Orchard")
  expect tab.is_visible("Removed the label Pixel Orchard.") and tab.count(css("#labels b")) == 0
  expect picked_for(tab, "Pixel Orchard") == "nobody"
  expect tab.is_visible("Nobody in the register fits this label.")
  expect assignment(tab, 22) == "Assigned by hand to Amara Diallo."
  expect assignment(tab, 25) == "Matched automatically to Owen Pryce, as the label was remembered."
}

test "a label that has moved unseen isn't removed from its new recipient" {
  set_time_limit(2m)
  (tab, elsewhere) = (open_tab("/"), open_tab("/", browser: "elsewhere"))
  log_and_remember(tab, "Pixel Orchard", "Amara")
  expect listed_for(tab, "Amara Diallo") == ["Pixel Orchard"]
  log_and_remember(elsewhere, "Pixel Orchard", "Owen")
  tab.store(:unsent, "mailroom", elsewhere.stored(:unsent, "mailroom"), is_heard: false)
  tab.click("Remove the label Pixel Orchard")
  expect tab.is_visible("The register has changed in the meantime, so check and try again.")
  expect listed_for(tab, "Owen Pryce") == ["Pixel Orchard"]
}

test "a backup keeps remembered labels" {
  set_time_limit(2m)
  tab = open_tab("/")
  log_and_remember(tab, "Tomas J Reyes", "Tomás Reyes")
  tab.click("Settings")
  backup = download_backup(tab)
  erase(tab)
  expect picked_for(tab, "Tomás J. Reyes") == "nobody"
  tab.click("Settings")
  restore_backup(tab, backup)
  expect picked_for(tab, "Tomás J. Reyes") == "Tomás Reyes"
  expect verdict(tab) == "Shelf A1 · Return to sender"
  tab.press("enter")
  expect tab.texts(css("#today .badge"))[0] == "To return"
}

test "an older register or backup opens with no remembered labels" {
  set_time_limit(2m)
  tab = open_tab("/")
  log_and_remember(tab, "Priya K Nair", "Priya Nair")
  if each(true, false) {
    tab.store(:unsent, "mailroom", first_version_backup.utf8_lossy())
  } else {
    tab.click("Settings")
    restore_backup(tab, first_version_backup.utf8_lossy())
  }

  expect listed_for(tab, "Priya Nair") == [] and tab.count(css(".alert")) == 0
  expect picked_for(tab, "Priya K Nair") == "nobody"
}
