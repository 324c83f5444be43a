// Decides whether an item is held, forwarded or returned. The answer is worked out afresh for each
// day, so a new instruction also applies to what's already on the shelf.
import time { Date }
import ./contacts { Contact, ContactId, Instruction }
import ./dated { Dated, in_force, position_in_force, prevails }
import ./directory { Directory }
import ./plans { Kind, forwards }

pub type HoldReason = no_instruction | instructed | not_on_plan | no_address
pub type ReturnReason = instructed | long_gone

pub type Handling =
  | hold(until: Date, reason: HoldReason)
  | forward(address: Text)
  | send_back(reason: ReturnReason)

pub const end_of_calendar = Date { year: 9999, month: 12, day: 31 }

// Only a contact's own addresses count. An employer's would put personal mail in a colleague's
// hands.
pub fn address_on(contact: Contact, day: Date) -> Text? {
  claim if result is some(address) { is_address_on(contact, day, address) }
  claim (result is none) == (every entry in contact.addresses { not entry.period.covers(day) })

  contact.addresses[try position_in_force(contact.addresses, day)].value
}

pub spec fn is_address_on(contact: Contact, day: Date, address: Str) -> Bool {
  entries = contact.addresses
  any at in 0..entries.size {
    entries[at].value == address and prevails(entries, at, entries.size, day)
  }
}

// A company's instructions cover its staff for as long as they work there.
fn employers_instructions(known: Directory, id: ContactId, day: Date) -> List<Dated<Instruction>> {
  employer = known.contacts[id].employer() else return []
  if known.contacts[id].has_left(day) { [] } else { known.contacts[employer].instructions }
}

// The claims' own account of `employers_instructions`, so that one slip can't change both.
spec fn inherited(known: Directory, id: ContactId, day: Date) -> [Dated<Instruction>] {
  person = known.contacts.get(id) else return []
  :staff(employer) = person.role else return []
  company = known.contacts.get(employer) else return []
  if day <= (person.last_day else day) { company.instructions } else { [] }
}

// A person's own instruction comes before their employer's.
pub fn instruction_on(known: Directory, id: ContactId, day: Date) -> Instruction? {
  require id < known.contacts.size

  spec own = known.contacts[id].instructions
  spec has_own = any entry in own { entry.period.covers(day) }
  spec entries = if has_own { own } else { inherited(known, id, day) }
  claim (result is none) == (every entry in entries { not entry.period.covers(day) })
  claim if result is some(instruction) {
    any at in 0..entries.size {
      entries[at].value == instruction and prevails(entries, at, entries.size, day)
    }
  }

  if in_force(known.contacts[id].instructions, day) is some(theirs) { return theirs.value }
  in_force(employers_instructions(known, id, day), day)?.value
}

pub spec fn is_past_grace(known: Directory, id: ContactId, day: Date) -> Bool {
  known.last_day(id) is some(last)
    and day.day_number() - last.day_number() > known.membership(id).plan.grace_days
}

spec fn holds_through(entry: Dated<Instruction>, today: Date, day: Date) -> Bool {
  last = entry.period.until else return false
  entry.value == :hold and entry.period.from <= today and day <= last
}

// Whether, as things stand today, an item may stay on the shelf through `day`.
pub spec fn may_stay(
  known: Directory,
  id: ContactId,
  received: Date,
  today: Date,
  day: Date,
) -> Bool {
  owner = known.contacts.get(id) else return false
  is_within_plan = day.day_number() - received.day_number() <= known.membership(id).plan.hold_days
  is_within_hold = any entry in owner.instructions + inherited(known, id, today) {
    holds_through(entry, today, day)
  }

  (is_within_plan or is_within_hold) and not is_past_grace(known, id, day)
}

// The last day on which the desk looks after mail for someone who is leaving, or has left.
pub fn accepted_until(known: Directory, id: ContactId) -> Date? {
  claim every day: Date {
    is_past_grace(known, id, day) == (result is some(last) and last < day)
  }

  last_day = try known.last_day(id)
  last_day.plus_days(known.membership(id).plan.grace_days) else end_of_calendar
}

// A hold that has begun stretches the plan's limit to its own last day, if it has one. That stays
// so once it's over, or an item would be weeks overdue on the day that its owner got back.
fn held_until(known: Directory, id: ContactId, received: Date, day: Date) -> Date {
  claim every other: Date {
    (other <= result) == may_stay(known, id, received, day, other)
  }

  var until = received.plus_days(known.membership(id).plan.hold_days) else end_of_calendar
  spec by_plan = until
  entries = known.contacts[id].instructions + employers_instructions(known, id, day)
  for at, entry in entries {
    invariant every other: Date {
      (other <= until)
        == (other <= by_plan or any i in 0..at { holds_through(entries[i], day, other) })
    }

    if entry.value != :hold or day < entry.period.from { continue }
    if entry.period.until is some(last) and until < last { until = last }
  }

  if accepted_until(known, id) is some(last) and last < until { last } else { until }
}

pub fn decide(known: Directory, id: ContactId, kind: Kind, received: Date, day: Date) -> Handling {
  require id < known.contacts.size

  // Mail is forwarded only on an instruction, within the plan, and to that day's address.
  claim if result is :forward(address) {
    instruction_on(known, id, day) == :forward
      and forwards(known.membership(id).plan, kind)
      and is_address_on(known.contacts[id], day, address)
  }

  // Someone who is still here never has their mail marked for return, except on an instruction.
  claim if result is :send_back(_) and instruction_on(known, id, day) != :send_back {
    known.last_day(id) is some(last) and last < day
  }

  // Once the grace has run out, mail goes back whatever was asked. Until then, the desk does as
  // asked.
  spec is_gone = is_past_grace(known, id, day)
  spec asked = instruction_on(known, id, day)
  spec has_address = any entry in known.contacts[id].addresses { entry.period.covers(day) }
  spec can_forward = has_address and forwards(known.membership(id).plan, kind)
  claim (result is :send_back(_)) == (is_gone or asked == :send_back)
  claim (result is :forward(_)) == (not is_gone and asked == :forward and can_forward)
  claim if result is :hold(until, _) {
    every other: Date {
      (other <= until) == may_stay(known, id, received, day, other)
    }
  }

  if accepted_until(known, id) is some(last) and last < day { return :send_back(:long_gone) }
  until = held_until(known, id, received, day)
  instruction = instruction_on(known, id, day) else return :hold(until, :no_instruction)
  match instruction {
    :hold => :hold(until, :instructed)
    :send_back => :send_back(:instructed)
    :forward if not forwards(known.membership(id).plan, kind) => :hold(until, :not_on_plan)
    :forward => :forward(address_on(known.contacts[id], day) else return :hold(until, :no_address))
  }
}
