// Which final warning counts, and when the item that it's about may go back.
import time { Date }
import ./contacts { ContactId }
import ./dated { days_between }
import ./directory { Directory }
import ./handling {
  accepted_until, decide, end_of_calendar, instruction_on, is_past_grace, may_stay,
}
import ./items { Item }

const days_of_notice = 7

// Whether the notice `at` is the item's latest warning, and went to its present recipient.
pub spec fn is_their_latest_warning(item: Item, at: Int) -> Bool {
  notice = item.notices.get(at) else return false
  is_latest = every later in at + 1..item.notices.size { not item.notices[later].is_warning }
  notice.is_warning and is_latest and item.recipient == notice.recipient
}

// Returns the day of the warning that counts, if there is one.
pub fn counting_warning(item: Item, held_until: Date) -> Date? {
  claim every at, notice in item.notices {
    if is_their_latest_warning(item, at) and held_until < notice.day { result == notice.day }
  }

  claim if result is some(day) {
    held_until < day and any at in 0..item.notices.size {
      is_their_latest_warning(item, at) and item.notices[at].day == day
    }
  }

  latest = item.notices[try item.notices.find_last_where(notice => notice.is_warning)]
  if item.recipient == latest.recipient and held_until < latest.day { latest.day } else { none }
}

// The first day on which someone's overdue mail may be returned, given the day of its warning.
pub fn returnable_from(known: Directory, owner: ContactId, warned_on: Date) -> Date {
  claim every day: Date {
    is_week_up = day.day_number() - warned_on.day_number() >= 7
    day == end_of_calendar or (result <= day) == (is_week_up or is_past_grace(known, owner, day))
  }

  after_notice = warned_on.plus_days(days_of_notice) else end_of_calendar
  after_grace = accepted_until(known, owner)?.plus_days(1) else return after_notice
  if after_grace < after_notice { after_grace } else { after_notice }
}

// The claims' own account of `may_return`, so that one slip can't change both.
pub spec fn is_free_to_go(known: Directory, item: Item, day: Date) -> Bool {
  owner = item.recipient else return true
  if not known.is_recipient(owner) { return false }
  if is_past_grace(known, owner, day) or instruction_on(known, owner, day) == :send_back {
    return true
  }

  is_overdue = decide(known, owner, item.kind, item.received, day) is :hold(_, _)
    and not may_stay(known, owner, item.received, day, day)

  is_overdue and any at, notice in item.notices {
    is_their_latest_warning(item, at)
      and not may_stay(known, owner, item.received, day, notice.day)
      and day.day_number() - notice.day.day_number() >= 7
  }
}

// Whether an item that's waiting may go back without its recipient having refused it.
pub fn may_return(known: Directory, item: Item, day: Date) -> Bool {
  proved require if item.recipient is some(owner) { known.is_recipient(owner) }
  claim result == is_free_to_go(known, item, day)

  owner = item.recipient else return true
  match decide(known, owner, item.kind, item.received, day) {
    :send_back(_) => true
    :forward(_) => false
    :hold(until, _) => {
      counting_warning(item, until) is some(warned) and days_between(warned, day) >= days_of_notice
    }
  }
}

// Someone who comes before the day that their warning gave finds their mail still here, unless
// there's an instruction to return it.
pub proof fn a_warning_keeps_its_word(known: Directory, item: Item, at: Size, day: Date) {
  require is_their_latest_warning(item, at) and known.is_recipient(item.notices[at].recipient)

  spec warning = item.notices[at]
  claim if may_return(known, item, day) returns true {
    returnable_from(known, warning.recipient, warning.day) <= day
      or instruction_on(known, warning.recipient, day) == :send_back
  }
}

// Mail that no instruction or departure sends back stays for as long as nobody is warned of it.
pub proof fn nobody_loses_mail_unwarned(known: Directory, item: Item, owner: ContactId, day: Date) {
  require item.recipient == owner and known.is_recipient(owner)
  require known.last_day(owner) is none and instruction_on(known, owner, day) != :send_back
  claim if may_return(known, item, day) returns true {
    any notice in item.notices {
      notice.is_warning
        and notice.recipient == owner
        and notice.day.day_number() + 7 <= day.day_number()
    }
  }
}
