// Where each item stands on a day, as the desk's lists and counts show it.
import time { Date }
import ./contacts { ContactId }
import ./dated { days_between }
import ./handling { may_stay }
import ./items { ItemId }
import ./register { Register }
import ./warnings { is_free_to_go }

const due_soon_days = 3

pub table Status | title: Str {
  overdue        | "Overdue"
  due_soon       | "Due soon"
  held           | "Held"
  unsorted       | "Unsorted"
  to_forward     | "To forward"
  to_return      | "To return"
  collected      | "Collected"
  forwarded      | "Forwarded"
  returned       | "Returned"
}

pub fn status_of(book: Register, id: ItemId, day: Date) -> Status {
  require id < book.items.size

  spec item = book.items[id]
  spec handling = book.handling(id, day)
  claim (result == :overdue) == (handling is some(:hold(until, _)) and until < day)
  claim (result == :due_soon)
    == (handling is some(:hold(until, _)) and 0 <= until.day_number() - day.day_number() <= 3)
  claim (result == :to_forward) == (handling is some(:forward(_)))
  claim (result == :to_return) == (handling is some(:send_back(_)))
  claim (result == :collected) == (item.fate is :collected(_, _))
  claim (result == :forwarded) == (item.fate is :forwarded(_))
  claim (result == :returned) == (item.fate is :returned(_) | :refused(_))

  // Being overdue leads to a final warning and then a return, so it never happens to mail that the
  // desk promised to keep.
  claim if result == :overdue {
    item.recipient is some(owner) and not may_stay(book.directory, owner, item.received, day, day)
  }

  match book.items[id].fate {
    :collected(_, _) => :collected
    :forwarded(_) => :forwarded
    :returned(_) | :refused(_) => :returned
    :waiting => match (book.handling(id, day) else return :unsorted) {
      :forward(_) => :to_forward
      :send_back(_) => :to_return
      :hold(until, _) if until < day => :overdue
      :hold(until, _) if days_between(day, until) <= due_soon_days => :due_soon
      :hold(_, _) => :held
    }
  }
}

// Unless something is edited, mail is neither overdue nor marked for return on or before the day
// that it was said to be held until, and so it can't be returned.
pub proof fn a_hold_keeps_its_word(book: Register, id: ItemId, today: Date, day: Date) {
  require id < book.items.size

  claim if book.handling(id, today) is some(:hold(until, _)) and today <= day <= until {
    if status_of(book, id, day) returns status {
      status is not :overdue | :to_return and not book.may_send_back(id, day)
    }
  }

  item = book.items[id]
  if item.recipient is some(owner)
      and book.handling(id, today) is some(:hold(until, _))
      and today <= day <= until {
    prove may_stay(book.directory, owner, item.received, today, day)
    prove may_stay(book.directory, owner, item.received, day, day)
  }
}

pub fn with_status(book: Register, wanted: Status, day: Date) -> List<ItemId> {
  book.item_ids().filter(id => status_of(book, id, day) == wanted)
}

// The list of what's to be returned. Unsorted mail may go back too, but waits for the manager.
pub fn due_back(book: Register, day: Date) -> List<ItemId> {
  claim every id, item in book.items {
    is_someones = item.fate is :waiting and item.recipient is not none
    result.has(id) == (is_someones and is_free_to_go(book.directory, item, day))
  }

  claim every id in result { book.may_send_back(id, day) }

  book.item_ids().filter(id => book.may_send_back(id, day) and book.items[id].recipient is not none)
}

// The items that are held although there's an instruction to forward them.
pub fn stuck(book: Register, day: Date) -> List<ItemId> {
  book.item_ids().filter(id => book.handling(id, day) is some(:hold(_, :not_on_plan | :no_address)))
}

pub fn waiting_for(book: Register, owner: ContactId) -> List<ItemId> {
  book.item_ids().filter(id => book.items[id].is_waiting() and book.items[id].recipient == owner)
}
