// Decides whether an item is held, forwarded or returned. The answer is worked out afresh for each
// day, so a new instruction also applies to what's already on the shelf.
import time { Date }
import ./contacts { Contact, ContactId, Instruction }
import ./dated { Dated, in_force, position_in_force, prevails, unchanged_until }
import ./directory { Directory }
import ./plans { Kind, forwards }

pub type HoldReason = no_instruction | instructed | not_on_plan | no_address
pub type ReturnReason = instructed | long_gone

pub type Handling =
  | hold(until: Date, reason: HoldReason)
  | forward(address: Text)
  | send_back(reason: ReturnReason)

pub const end_of_calendar = Date { year: 9999, month: 12, day: 31 }

// Only a contact's own addresses count. An employer's would put personal mail in a colleague's
// hands.
pub fn address_on(contact: Contact, day: Date) -> Text? {
  claim if result is some(address) { is_address_on(contact, day, address) }
  claim (result is none) == (every entry in contact.addresses { not entry.period.covers(day) })

  contact.addresses[try position_in_force(contact.addresses, day)].value
}

pub spec fn is_address_on(contact: Contact, day: Date, address: Str) -> Bool {
  entries = contact.addresses
  any at in 0..entries.size {
    entries[at].value == address and prevails(entries, at, entries.size, day)
  }
}

// A company's instructions cover its staff for as long as they work there.
fn employers_instructions(known: Directory, id: ContactId, day: Date) -> List<Dated<Instruction>> {
  employer = known.contacts[id].employer() else return []
  if known.contacts[id].has_left(day) { [] } else { known.contacts[employer].instructions }
}

// The claims' own account of `employers_instructions`, so that one slip can't change both.
spec fn inherited(known: Directory, id: ContactId, day: Date) -> [Dated<Instruction>] {
  person = known.contacts.get(id) else return []
  :staff(employer) = person.role else return []
  company = known.contacts.get(employer) else return []
  if day <= (person.last_day else day) { company.instructions } else { [] }
}

// A person's own instruction comes before their employer's.
pub fn instruction_on(known: Directory, id: ContactId, day: Date) -> Instruction? {
  require id < known.contacts.size

  spec own = known.contacts[id].instructions
  spec has_own = any entry in own { entry.period.covers(day) }
  spec entries = if has_own { own } else { inherited(known, id, day) }
  claim (result is none) == (every entry in entries { not entry.period.covers(day) })
  claim if result is some(instruction) {
    any at in 0..entries.size {
      entries[at].value == instruction and prevails(entries, at, entries.size, day)
    }
  }

  if in_force(known.contacts[id].instructions, day) is some(theirs) { return theirs.value }
  in_force(employers_instructions(known, id, day), day)?.value
}

pub spec fn is_past_grace(known: Directory, id: ContactId, day: Date) -> Bool {
  known.last_day(id) is some(last)
    and day.day_number() - last.day_number() > known.membership(id).plan.grace_days
}

spec fn holds_through(entry: Dated<Instruction>, today: Date, day: Date) -> Bool {
  last = entry.period.until else return false
  entry.value == :hold and entry.period.from <= today and day <= last
}

// Whether, as things stand today, an item may stay on the shelf through `day` without being
// overdue. A company's hold counts for just the days on which they work there.
pub spec fn may_stay(
  known: Directory,
  id: ContactId,
  received: Date,
  today: Date,
  day: Date,
) -> Bool {
  owner = known.contacts.get(id) else return false
  is_within_plan = day.day_number() - received.day_number() <= known.membership(id).plan.hold_days
  is_within_hold = any entry in owner.instructions { holds_through(entry, today, day) }
  is_within_employers = any entry in inherited(known, id, day) {
    holds_through(entry, today, day) and not owner.has_left(entry.period.from)
  }

  (is_within_plan or is_within_hold or is_within_employers) and not is_past_grace(known, id, day)
}

// The last day on which the desk looks after mail for someone who is leaving, or has left.
pub fn accepted_until(known: Directory, id: ContactId) -> Date? {
  claim every day: Date {
    is_past_grace(known, id, day) == (result is some(last) and last < day)
  }

  last_day = try known.last_day(id)
  last_day.plus_days(known.membership(id).plan.grace_days) else end_of_calendar
}

// A hold that has begun stretches a limit to its own last day, if it has one. That stays so once
// it's over, or an item would be weeks overdue on the day that its owner got back.
fn stretched(limit: Date, entries: [Dated<Instruction>], day: Date) -> Date {
  claim every other: Date {
    (other <= result)
      == (other <= limit or any entry in entries { holds_through(entry, day, other) })
  }

  var until = limit
  for entry in entries {
    if entry.value != :hold or day < entry.period.from { continue }
    if entry.period.until is some(last) and until < last { until = last }
  }

  until
}

// The last day that the plan, the holds and the grace allow.
fn hold_limit(known: Directory, id: ContactId, received: Date, day: Date) -> Date {
  claim every other: Date {
    (other <= result) == may_stay(known, id, received, day, other)
  }

  owner = known.contacts[id]
  by_plan = received.plus_days(known.membership(id).plan.hold_days) else end_of_calendar
  var until = stretched(by_plan, owner.instructions, day)
  if owner.employer() is some(employer) {
    last_day = owner.last_day else end_of_calendar
    by_employer = stretched(until, known.contacts[employer].instructions, min(day, last_day))
    until = max(until, min(by_employer, last_day))
  }

  if accepted_until(known, id) is some(last) and last < until { last } else { until }
}

// Whether an instruction to return applies on some day after today, up to `day`.
pub spec fn is_asked_back(known: Directory, id: ContactId, today: Date, day: Date) -> Bool {
  require id < known.contacts.size

  any between: Date {
    today < between <= day and instruction_on(known, id, between) == :send_back
  }
}

// The last day, up to `limit`, through which no instruction of theirs begins or ends.
fn steady_until(known: Directory, id: ContactId, day: Date, limit: Date) -> Date {
  proved require id < known.contacts.size
  claim result == limit or day <= result < limit
  claim if is_asked_back(known, id, day, result) { instruction_on(known, id, day) == :send_back }

  employers = employers_instructions(known, id, day)
  by_own = unchanged_until(known.contacts[id].instructions, day, limit)
  last = unchanged_until(employers, day, by_own)
  prove every later: Date {
    if day < later <= last and instruction_on(known, id, later) == :send_back {
      instruction_on(known, id, day) == :send_back
    }
  } by {
    if day < later <= last { same_entries_same_instruction(known, id, day, later) }
  }

  last
}

// Only leaving can then change what applies, and that takes an instruction away without bringing
// one.
proof fn same_entries_same_instruction(known: Directory, id: ContactId, day: Date, later: Date) {
  require id < known.contacts.size and day < later
  require every entry in known.contacts[id].instructions {
    entry.period.covers(later) == entry.period.covers(day)
  }

  require every entry in inherited(known, id, day) {
    entry.period.covers(later) == entry.period.covers(day)
  }

  claim if instruction_on(known, id, later) is some(asked) {
    instruction_on(known, id, day) == asked
  }
}

// Cuts a limit short at the day before an instruction to return applies. That may be when it
// begins, or when one that overrode it ends.
fn before_any_return(known: Directory, id: ContactId, today: Date, limit: Date) -> Date {
  proved require id < known.contacts.size and instruction_on(known, id, today) != :send_back
  claim every other: Date {
    (other <= result) == (other <= limit and not is_asked_back(known, id, today, other))
  }

  var day = today
  loop {
    invariant today <= day and instruction_on(known, id, day) != :send_back
    invariant not is_asked_back(known, id, today, day)

    last = steady_until(known, id, day, limit)
    prove not is_asked_back(known, id, today, last)
    if last == limit { return limit }
    day = last.plus_days(1) else panic("a day before the limit has a next")
    prove every other: Date { (other <= last) == (other < day) }
    if instruction_on(known, id, day) == :send_back { return last }
  }
}

pub fn decide(known: Directory, id: ContactId, kind: Kind, received: Date, day: Date) -> Handling {
  require id < known.contacts.size

  // Mail is forwarded only on an instruction, within the plan, and to that day's address.
  claim if result is :forward(address) {
    instruction_on(known, id, day) == :forward
      and forwards(known.membership(id).plan, kind)
      and is_address_on(known.contacts[id], day, address)
  }

  // Once the grace has run out, mail goes back whatever was asked. Until then, the desk does as
  // asked.
  spec is_gone = is_past_grace(known, id, day)
  spec asked = instruction_on(known, id, day)
  spec has_address = any entry in known.contacts[id].addresses { entry.period.covers(day) }
  spec can_forward = has_address and forwards(known.membership(id).plan, kind)
  claim (result is :send_back(_)) == (is_gone or asked == :send_back)
  claim (result is :forward(_)) == (not is_gone and asked == :forward and can_forward)
  claim if result is :hold(until, _) {
    every other: Date {
      (other <= until)
        == (may_stay(known, id, received, day, other) and not is_asked_back(known, id, day, other))
    }
  }

  if accepted_until(known, id) is some(last) and last < day { return :send_back(:long_gone) }
  reason: HoldReason = match instruction_on(known, id, day) {
    none => :no_instruction
    some(:hold) => :instructed
    some(:send_back) => return :send_back(:instructed)
    some(:forward) if not forwards(known.membership(id).plan, kind) => :not_on_plan
    some(:forward) => {
      if address_on(known.contacts[id], day) is some(address) { return :forward(address) }
      :no_address
    }
  }

  :hold(before_any_return(known, id, day, hold_limit(known, id, received, day)), reason)
}
