// The register's items as a table's rows, and as the contents of each shelf.
import fields
import time { Date }
import ../rules/directory { Directory }
import ../rules/items { ItemId }
import ../rules/plans { Kind }
import ../rules/register { Register }
import ../rules/status { Status, status_of }

// `number` is the one that people see, which counts from 1.
pub data MailRow {
  key id: ItemId,
  number: Int,
  label: Text,
  sender: Text,
  recipient: Text?,
  shelf: Text?,
  kind: Kind,
  received: Date,
  held_until: Date?,
  status: Status,
}

pub MailRow is fields.Fields

pub data Shelf { key code: Text, members: List<Text> = [], mail: List<MailRow> = [] }

fn row_of(book: Register, id: ItemId, day: Date) -> MailRow {
  item = book.items[id]
  MailRow {
    id,
    number: id + 1,
    label: item.label,
    sender: item.sender,
    recipient: item.recipient.map(owner => Text(book.directory.name(owner))),
    shelf: item.recipient.map(owner => book.directory.membership(owner).shelf),
    kind: item.kind,
    received: item.received,
    held_until: if book.handling(id, day) is some(:hold(until, _)) { until } else { none },
    status: status_of(book, id, day),
  }
}

pub fn mail_rows(book: Register, day: Date, with_history: Bool = false) -> List<MailRow> {
  listed = book.item_ids().filter(id => with_history or book.items[id].is_waiting())
  listed.map(id => row_of(book, id, day))
}

pub fn shelf_codes(known: Directory) -> List<Text> {
  var codes = List<Text>()
  for contact in known.contacts {
    if contact.own_membership()?.shelf is some(code) and not codes.has(code) { codes.push(code) }
  }

  codes.sorted()
}

// Members may share a shelf. One who has left stays on theirs for as long as it has mail for them.
pub fn shelves_of(book: Register, day: Date) -> List<Shelf> {
  waiting = book.items.filter(item => item.is_waiting()).filter_map(item => item.recipient)
  with_mail = Set.of(waiting.map(owner => book.directory.member_of(owner)))
  var by_code = Map<Text, Shelf>()
  for id, contact in book.directory.contacts {
    code = contact.own_membership()?.shelf else continue
    if contact.has_left(day) and not with_mail.has(id) { continue }
    by_code.get_or_insert(code, Shelf { code }).members.push(contact.name)
  }

  for row in mail_rows(book, day) {
    if row.shelf is some(code) { by_code[code].mail.push(row) }
  }

  by_code.values()
}
