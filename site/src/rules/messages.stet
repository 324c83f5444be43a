// What each recipient has to be told about their mail. Like an item's handling, a message is worked
// out afresh for each day, and only the fact that it was sent is kept.
import time { Date }
import ./contacts { ContactId, EmailAddress }
import ./directory { Directory }
import ./handling { decide }
import ./items { Item, ItemId, Notice }
import ./plans { Kind }
import ./warnings { counting_warning, returnable_from }

pub type News = new_mail(held_until: Date) | final_warning(returnable_from: Date)

// An item's label is left out, since that of a company's mail may name one of its staff.
pub data Line { key id: ItemId, kind: Kind, sender: Text, news: News }

// This is all that a message's words are made from, so two that are equal read the same.
pub data Message {
  recipient: ContactId,
  name: Text,
  email: EmailAddress?,
  lines: List<Line>,
  house_address: Text,
}

pub fn Line.is_warning(self) -> Bool { @news is :final_warning(_) }

// Returns none if there's nothing to tell an item's recipient, or it has none.
pub fn news_of(known: Directory, item: Item, day: Date) -> News? {
  claim if item.fate is not :waiting or item.recipient is none { result is none }
  claim if item.fate is :waiting and item.recipient is some(to) {
    match decide(known, to, item.kind, item.received, day) {
      :hold(last, _) if day <= last => {
        is_told = any notice in item.notices { notice.recipient == to }
        if is_told { result is none } else { result == some(:new_mail(last)) }
      }
      :hold(last, _) if counting_warning(item, last) is none => {
        result == some(:final_warning(returnable_from(known, to, day)))
      }
      else => result is none
    }
  }

  if not item.is_waiting() { return none }
  owner = try item.recipient
  :hold(until, _) = decide(known, owner, item.kind, item.received, day) else return none
  if until < day {
    if counting_warning(item, until) is not none { return none }
    return :final_warning(returnable_from(known, owner, day))
  }

  if item.notices.any(notice => notice.recipient == owner) { none } else { :new_mail(until) }
}

// One recipient's lines, oldest first.
pub fn lines_for(known: Directory, mail: [Item], owner: ContactId, day: Date) -> List<Line> {
  claim every line in result {
    mail.get(line.id) is some(item)
      and item.recipient == owner
      and news_of(known, item, day) == line.news
      and line.kind == item.kind
      and line.sender == item.sender
  }

  claim every id, item in mail {
    if item.recipient == owner and news_of(known, item, day) is not none {
      any line in result { line.id == id }
    }
  }

  claim result.all_distinct(line => line.id)
  claim every at in 1..result.size {
    mail[result[at - 1].id].received <= mail[result[at].id].received
  }

  var lines = List<Line>()
  for id, item in mail {
    if item.recipient == owner and news_of(known, item, day) is some(news) {
      lines.push(Line { id, kind: item.kind, sender: item.sender, news })
    }
  }

  lines.sorted_by(line => mail[line.id].received.day_number())
}

// Whether each item in the message gained a record of it, and nothing else changed.
pub spec fn is_recorded(before: [Item], after: [Item], message: Message, day: Date) -> Bool {
  after.size == before.size
    and every id, was in before {
      Item { ..after[id], notices: was.notices } == was
        and (after[id] == was or any line in message.lines { line.id == id })
    }
    and every line in message.lines {
      notice = Notice {
        day,
        recipient: message.recipient,
        name: message.name,
        email: message.email,
        is_warning: line.news is :final_warning(_),
      }

      line.id < before.size and after[line.id].notices == before[line.id].notices + [notice]
    }
}

pub fn record(edit mail: List<Item>, message: Message, day: Date) {
  proved require every line in message.lines { line.id < mail.size }
  proved require message.lines.all_distinct(line => line.id)
  claim is_recorded(old mail, mail, message, day)

  for line in message.lines {
    mail[line.id].notices.push(Notice {
      day,
      recipient: message.recipient,
      name: message.name,
      email: message.email,
      is_warning: line.is_warning(),
    })
  }
}
