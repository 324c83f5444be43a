import test_tabs { css, open_tab }
import ../form_fields { house_address_field }
import ../steps {
  begin_view, choose_backup, erase, first_version_backup, log_item, logged_today, restore_backup,
}

with test_tabs

test "a backup brings back a register that was erased" {
  tab = open_tab("/")
  log_item(tab, "Canal Bikes")
  tab.click("Settings")
  tab.click("Download a backup")
  erase(tab)
  expect tab.value(house_address_field) == ""
  choose_backup(tab, tab.downloads()[0].text())
  expect tab.is_visible("It has 22 items, and replaces everything that's in the register now.")
  tab.click("Restore")
  tab.click("Desk")
  expect logged_today(tab)[0] == "Canal Bikes"
}

test "a backup keeps the saved views too" {
  tab = open_tab("/shelves?search=bank")
  begin_view(tab, "Bank")
  tab.click("Save")
  tab.click("Settings")
  tab.click("Download a backup")
  other = open_tab("/settings", browser: "laptop")
  restore_backup(other, tab.downloads()[0].text())
  other.click("Shelves")
  expect other.is_visible("Delete Bank")
}

test "a restore that's declined changes nothing, and can be asked for again" {
  tab = open_tab("/settings")
  tab.click("Download a backup")
  tab.type(house_address_field, "5 Dock Road, Hull")
  tab.click("Save")
  choose_backup(tab, tab.downloads()[0].text())
  if each(true, false) { tab.click("Cancel") } else { tab.press("escape") }
  expect tab.value(house_address_field) == "5 Dock Road, Hull"
  restore_backup(tab, tab.downloads()[0].text())
  expect tab.value(house_address_field) == "The Foundry, 12 Canal Street, Leeds LS1 4AB"
}

test "a backup from before the checks were tightened is restored whole" {
  tab = open_tab("/settings")
  restore_backup(tab, first_version_backup.utf8_lossy())
  tab.click("Download a backup")
  (saved, nobody_told) = (tab.downloads()[0].text(), `,"notices":[]`)
  expect saved.split_text(nobody_told).list().size == saved.split_text(`"fate"`).list().size
  no_labels = `,"labels":{}`
  expect saved.contains(no_labels)
  expect saved.replace(nobody_told, "").replace(no_labels, "").bytes == first_version_backup.trim()
}

test "a register from before messages opens with no email addresses, and nobody told" {
  tab = open_tab("/settings")
  if each(true, false) {
    tab.store(:unsent, "mailroom", first_version_backup.utf8_lossy())
  } else {
    restore_backup(tab, first_version_backup.utf8_lossy())
  }

  tab.click("Messages")
  expect tab.count(css(".message"), showing: "They have no email address.") == 9
  expect tab.count(css(".message")) == 9 and tab.count(css(".alert")) == 0
}

test "a backup that's damaged, or refers to what isn't in it, is refused" {
  (good, bad) = each(
    (`"items"`, `"things"`),
    (`"recipient":13`, `"recipient":99`),
    (`"collected":[16`, `"collected":[99`),
    (`"bundle":{"recipient":8`, `"bundle":{"recipient":99`),
    (`"fate":"waiting"`, `"fate":{"forwarded":7}`),
    (`"items":[0,1]`, `"items":[0,1,1]`),
    (`"staff":0`, `"staff":99`),
    (`"staff":0`, `"staff":2`),
    (`"value":1}`, `"value":99}`),
    (`"value":1}`, `"value":0}`),
    (`"until":"2027-03-05"`, `"until":"2020-03-05"`),
    (`"owen.pryce@example.com"`, `"owen@example.com,dana@example.com"`),
  )
  tab = open_tab("/settings")
  tab.click("Download a backup")
  choose_backup(tab, tab.downloads()[0].text().replace(good, bad))
  expect tab.is_visible("That file isn't a mailroom backup, or it's damaged.")
}

test "the sample goes only on a yes, and then every screen says that it's empty" {
  tab = open_tab("/")
  tab.click("Start your own register")
  tab.click("Cancel")
  expect logged_today(tab).size == 3
  erase(tab, button: "Start your own register")
  expect not tab.is_visible("Start your own register")
  tab.click("Add your members")
  expect tab.is_visible("Nobody is in the register yet.")
  tab.click("Shelves")
  expect tab.is_visible("The shelves are clear.")
  tab.click("Outgoing")
  expect tab.is_visible("There's nothing to forward today.")
  tab.click("Pickup")
  expect tab.is_visible("Nobody has mail to collect.")
}

test "the building's address is ignored on a label" {
  tab = open_tab("/settings")
  tab.type(house_address_field, "5 Dock Road, Hull")
  tab.click("Save")
  tab.click("Desk")
  log_item(tab, "Owen Pryce, 5 Dock Road")
  expect tab.is_visible("No. 22 is on shelf B3, for Owen Pryce.")
}

test "the page says so when what's saved can't be read, or nothing more can be saved" {
  tab = open_tab("/")
  tab.store(:unsent, "mailroom", "not a register")
  expect tab.has_text(css(".alert.danger"), "couldn't be read")
  log_item(tab, "Canal Bikes")
  expect tab.stored(:unsent, "mailroom.unread") == "not a register"
  tab.set_storage_full(true)
  log_item(tab, "Canal Bikes")
  expect tab.has_text(css(".alert.danger"), "couldn't be saved")
}

test "the plans are listed with their terms" {
  expect open_tab("/settings").texts(css("aside .entry b, aside .entry small")) == [
    "Hot desk",
    "Holds mail for 14 days, and forwards nothing. Mail is accepted for 14 days after leaving.",
    "Resident desk",
    "Holds mail for 30 days, and forwards letters and packets. "
      + "Mail is accepted for 90 days after leaving.",
    "Private office",
    "Holds mail for 45 days, and forwards letters, packets, and parcels. "
      + "Mail is accepted for 365 days after leaving.",
    "Virtual office",
    "Holds mail for 21 days, and forwards letters, packets, and parcels. "
      + "Mail is accepted for 30 days after leaving.",
  ]
}
