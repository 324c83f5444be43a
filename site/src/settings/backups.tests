import test_tabs { BrowserTab, css, open_tab }
import ../steps { choose_backup, download_backup }

with test_tabs

const plain_question = "It has 21 items, and replaces everything that's in the register now."

fn send_northlights_bundle(tab: BrowserTab) {
  tab.click("Outgoing")
  tab.click("Send bundle to Northlight Capital")
}

test "the question names the mail that a restore would bring back" {
  tab = open_tab("/settings")
  before = download_backup(tab)
  send_northlights_bundle(tab)
  tab.click("Return No. 16")
  tab.click("Settings")
  after = download_backup(tab)

  choose_backup(tab, before)
  expect tab.texts(css("dialog p"))
    == ["{plain_question} 3 items that have left would be waiting again, Nos. 13, 16 and 17."]
  tab.click("Cancel")
  expect download_backup(tab) == after

  choose_backup(tab, after)
  expect tab.texts(css("dialog p")) == [plain_question]
  tab.click("Cancel")

  choose_backup(tab, before)
  tab.click("Restore")
  expect download_backup(tab) == before
}
