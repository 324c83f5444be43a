import test_tabs { BrowserTab, css, open_tab }
import ../rules/fixtures { day, during, everyone, fernwood, priya, register_of }
import ../rules/items { Bundle }
import ../steps { choose_backup, download_backup, log_item, restore_backup, send_bundle }

with test_tabs

const plain_question = "It has 21 items, and replaces everything that's in the register now."

test "the question names the mail that a restore would bring back" {
  tab = open_tab("/settings")
  before = download_backup(tab)
  send_bundle(tab, "Northlight Capital")
  tab.click("Return No. 16")
  tab.click("Settings")
  after = download_backup(tab)

  choose_backup(tab, before)
  expect tab.texts(css("dialog p"))
    == ["{plain_question} 3 items that have left would be waiting again, Nos. 13, 16 and 17."]
  tab.click("Cancel")
  expect download_backup(tab) == after

  choose_backup(tab, after)
  expect tab.texts(css("dialog p")) == [plain_question]
  tab.click("Cancel")

  restore_backup(tab, before)
  expect download_backup(tab) == before
}

type Outcome = waiting | collected | forwarded | returned | refused

data Piece {
  outcome: Outcome,
  label: Text = "Fernwood Studio",
  sender: Text = "",
  arrival: Int = 1,
}

fn backup_of(pieces: [Piece]) -> Text {
  var people = everyone()
  people[fernwood].instructions = [during(1, none, :forward), during(10, none, :send_back)]
  people[fernwood].addresses = [during(1, none, "9 Mill Lane")]
  var book = register_of(people)
  for piece in pieces {
    id = book.receive(piece.label, piece.sender, :letter, day(piece.arrival))
    bundle = Bundle { recipient: fernwood, address: "9 Mill Lane", items: [id] }
    match piece.outcome {
      :waiting => {}
      :collected => book.hand_over([id], priya, day(2))
      :forwarded => _ = book.send_bundle(bundle, day(2))
      :returned => book.send_back([id], day(10))
      :refused => book.record_refusal(id, fernwood, day(2))
    }
  }

  json.encode(Backup { register: book })
}

// What the question says after its first sentence.
fn warning(now: [Piece], backed_up: [Piece]) -> Text {
  tab = open_tab("/settings")
  restore_backup(tab, backup_of(now))
  choose_backup(tab, backup_of(backed_up))
  (_, rest) = tab.texts(css("dialog p"))[0].cut('.')
  (rest else panic("there's no first sentence")).trim()
}

test "an item counts only if it has left, and waits in the backup with the same label and day" {
  var now = List<Piece>(), backed_up = List<Piece>(), numbers = List<Int>()
  for outcome in Outcome.all {
    for earlier in Outcome.all {
      piece = Piece { outcome: earlier }
      for (other, is_same) in [
        (piece, true),
        (Piece { ..piece, sender: "HMRC" }, true),
        (Piece { ..piece, label: "Fernwood Studio Ltd" }, false),
        (Piece { ..piece, arrival: 2 }, false),
      ] {
        now.push(Piece { outcome })
        backed_up.push(other)
        if is_same and outcome != :waiting and earlier == :waiting { numbers.push(now.size) }
      }
    }
  }

  expect numbers == [21, 22, 41, 42, 61, 62, 81, 82]
  expect warning(now, backed_up)
    == "8 items that have left would be waiting again, Nos. 21, 22, 41, 42, 61, 62, 81 and 82."
}

test "the question counts them all, and gives the numbers of the first ten" {
  ten = "Nos. 1, 2, 3, 4, 5, 6, 7, 8, 9 and 10."
  (gone, waiting, expected) = each(
    (0, 2, ""),
    (2, 0, ""),
    (1, 2, "1 item that has left would be waiting again, No. 1."),
    (3, 2, "2 items that have left would be waiting again, Nos. 1 and 2."),
    (10, 10, "10 items that have left would be waiting again, {ten}"),
    (11, 11, "11 items that have left would be waiting again. The first 10 are {ten}"),
  )
  now = List.filled(gone, Piece { outcome: :returned })
  expect warning(now, List.filled(waiting, Piece { outcome: :waiting })) == expected
}

test "the question keeps up with mail that leaves in another tab" {
  (tab, other) = (open_tab("/settings"), open_tab("/"))
  choose_backup(tab, download_backup(tab))
  send_bundle(other, "Northlight Capital")
  expect tab.texts(css("dialog p"))
    == ["{plain_question} 2 items that have left would be waiting again, Nos. 13 and 17."]
  other.click("Desk")
  log_item(other, "Canal Bikes")
  tab.click("Restore")
  expect tab.is_visible("Restored the backup.")
}

test "a yes doesn't bring back mail whose leaving this tab hadn't heard of" {
  (tab, elsewhere) = (open_tab("/settings"), open_tab("/", browser: "laptop"))
  choose_backup(tab, download_backup(tab))
  send_bundle(elsewhere, "Northlight Capital")
  newer = elsewhere.stored(:unsent, "mailroom")
  tab.store(:unsent, "mailroom", newer, is_heard: false)
  tab.click("Restore")
  expect tab.stored(:unsent, "mailroom") == newer
  expect tab.is_visible("The register has changed in the meantime, so check and try again.")
}
