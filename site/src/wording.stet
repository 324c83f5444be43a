// How the page words the register's answers.
import locale
import time { Date }
import ./rules/contacts { ContactId }
import ./rules/directory { Directory }
import ./rules/handling { Handling, accepted_until, instruction_on }
import ./rules/items { Item, ItemId }
import ./rules/labels { Label }
import ./rules/matching { Doubt, assess }
import ./rules/plans { Kind, Plan, forwards }
import ./rules/register { Register }
import ./rules/warnings { counting_warning, returnable_from }

// Tells two people of one name apart.
pub fn affiliation(known: Directory, id: ContactId, today: Date) -> Text {
  role: Text = match known.contacts[id].role {
    :company(membership) => "Company · {membership.plan.title}"
    :individual(membership) => "Member · {membership.plan.title}"
    :staff(employer) => known.contacts[employer].name
    :visitor => "Visitor"
  }

  last_day = known.last_day(id) else return role
  "{role} · {if last_day < today { "left" } else { "leaves" }} {locale.date(last_day)}"
}

// What to do with an item.
pub fn order(handling: Handling, today: Date) -> Text {
  match handling {
    :hold(until, _) if until < today => "Its hold ended on {locale.date(until)}"
    :hold(until, _) => "Hold until {locale.date(until)}"
    :forward(address) => "Forward to {address}"
    :send_back(_) => "Return to sender"
  }
}

pub fn reason(known: Directory, id: ContactId, kind: Kind, handling: Handling) -> Text {
  plan = known.membership(id).plan
  match handling {
    :hold(_, :no_instruction) => "The {plan.title} plan holds mail for up to {plan.hold_days} days."
    :hold(_, :instructed) => "There's an instruction to hold their mail."
    :hold(_, :not_on_plan) => "The {plan.title} plan doesn't forward {kind.name}s."
    :hold(_, :no_address) => "They have no forwarding address of their own for today."
    :forward(_) => "There's an instruction to forward their mail."
    :send_back(:instructed) => "There's an instruction to return their mail."
    :send_back(:long_gone) => "They left more than {plan.grace_days} days ago."
  }
}

pub fn reason_to_return(
  known: Directory,
  owner: ContactId,
  item: Item,
  handling: Handling,
) -> Text {
  if handling is :hold(until, _) and counting_warning(item, until) is some(warned) {
    return "It's overdue, and a final warning was sent on {locale.date(warned)}."
  }

  reason(known, owner, item.kind, handling)
}

// What an item is waiting for, if it may not be returned yet.
pub fn wait(
  known: Directory,
  owner: ContactId,
  item: Item,
  handling: Handling,
  today: Date,
) -> Text {
  :hold(until, _) = handling else return "It's waiting to be forwarded."
  if today <= until {
    next = if accepted_until(known, owner) == until {
      "when their grace ends"
    } else if until.plus_days(1) is some(after)
        and instruction_on(known, owner, after) == :send_back {
      "and then there's an instruction to return it"
    } else {
      "and then needs a final warning"
    }

    return "It's waiting to be collected until {locale.date(until)}, {next}."
  }

  warned = counting_warning(item, until)
    else return "It's overdue, and is waiting for its final warning to be sent."

  first = returnable_from(known, owner, warned)
  "It's waiting for the warning of {locale.date(warned)} to run out, and may be returned from "
    + "{locale.date(first)}."
}

pub fn whereabouts(book: Register, id: ItemId) -> Text {
  owner = book.items[id].recipient else return "No. {id + 1} is in the unsorted tray."
  shelf = book.directory.membership(owner).shelf
  "No. {id + 1} is on shelf {shelf}, for {book.directory.name(owner)}."
}

// The line above a ranking, which gives the first doubt.
pub fn finding(doubts: [Doubt]) -> Text {
  why: Text = match (doubts.first() else return "One clear match.") {
    :nobody_fits => return "Nobody in the register fits this label."
    :tie(count) => "{count} names fit equally"
    :no_exact_match => "No exact match"
    :close(_) => "It's close"
    :tie_by_name(leaders) => "{leaders.size} names fit this remembered label equally"
    :may_be_personal => "It may be someone's own mail"
  }

  "{why}, so the choice is yours."
}

// Says that the item's label has just been remembered. `earlier` had it until then.
pub fn remembering(book: Register, item: Item, earlier: ContactId?) -> Text {
  news: Text = if earlier is some(other) and earlier != item.recipient {
    "The label is remembered, and has moved from {book.directory.name(other)}."
  } else {
    "The label is remembered."
  }

  label = Label.read(item.label, book.house_address)

  // The last doubt is given, since whether it may be personal matters more here than who's close.
  why = match (assess(book.directory, label).doubts.last() else return news) {
    :may_be_personal => "It may be someone's own mail"
    :tie(_) | :close(_) | :tie_by_name(_) => "It fits someone else too"
    :nobody_fits | :no_exact_match => panic("a remembered label is an exact match")
  }

  "{news} {why}, so the Desk will still ask."
}

pub fn history(book: Register, item: Item) -> List<Text> {
  var lines: List<Text> = ["Received on {locale.date(item.received)}."]
  if item.recipient is some(owner) {
    how = if item.was_chosen_by_hand { "Assigned by hand" } else { "Matched automatically" }
    was_remembered = not item.was_chosen_by_hand and item.remembered_for == owner
    why = if was_remembered { ", as the label was remembered" } else { "" }
    lines.push("{how} to {book.directory.name(owner)}{why}.")
  }

  for notice in item.notices {
    what = if notice.is_warning { "Final warning" } else { "Notice of new mail" }
    address = if notice.email is some(email) { " at {email}" } else { "" }
    lines.push("{what} sent to {notice.name}{address} on {locale.date(notice.day)}.")
  }

  lines.push(match item.fate {
    :waiting => return lines
    :collected(by, day) => "Collected by {book.directory.name(by)} on {locale.date(day)}."
    :returned(day) => "Returned to its sender on {locale.date(day)}."
    :refused(day) => {
      owner = item.recipient else panic("only a recipient can refuse an item")
      "Refused by {book.directory.name(owner)}, and returned to its sender on {locale.date(day)}."
    }
    :forwarded(number) => {
      sent = book.sent[number]
      "Sent in bundle {number + 1} on {locale.date(sent.day)}, to {sent.bundle.address}."
    }
  })

  lines
}

const most_numbers = 10

// Warns of the items that a restore would bring back.
pub fn revival(ids: [ItemId]) -> Text {
  require not ids.is_empty()

  numbers = ids[..min(ids.size, most_numbers)].map(id => "{id + 1}")
  last = numbers[numbers.size - 1]
  if ids.size == 1 {
    return "1 item that has left would be waiting again, No. {last}."
  }

  listed = "Nos. {numbers[..numbers.size - 1].join(", ")} and {last}."
  count = "{ids.size.with_commas()} items that have left would be waiting again"
  if ids.size > most_numbers { return "{count}. The first {most_numbers} are {listed}" }
  "{count}, {listed}"
}

pub fn terms(plan: Plan) -> Text {
  kinds = Kind.all.filter(kind => forwards(plan, kind)).map(kind => "{kind.name}s")
  forwarded = if kinds.is_empty() { "nothing" } else { locale.list(kinds) }
  "Holds mail for {plan.hold_days} days, and forwards {forwarded}. "
    + "Mail is accepted for {plan.grace_days} days after leaving."
}
