// What the tests of the rules have in common.
import time { Date }
import ./contacts { Alias, Contact, ContactId, Membership }
import ./dated { Dated, Period }
import ./directory { Directory }
import ./register { Register }

// Day 1 is March 1, 2027.
pub fn day(number: Int) -> Date {
  Date { year: 2027, month: 3, day: 1 }.plus_days(number - 1) else panic("no such day")
}

pub fn during<T>(from: Int, until: Int?, take value: T) -> Dated<T> {
  Dated { period: Period { from: day(from), until: until.map(day) }, value }
}

pub const fernwood: ContactId = 0
pub const priya: ContactId = 1
pub const sam: ContactId = 2
pub const dana: ContactId = 3
pub const leo: ContactId = 4

// Priya and Sam work at Fernwood, Dana is a member by herself, and Leo is a visitor.
pub fn everyone() -> List<Contact> {
  [
    Contact {
      name: "Fernwood Studio Ltd",
      role: :company(Membership { plan: :resident, shelf: "A1" }),
      aliases: [Alias { name: "Okafor & Nair", kind: :past }],
    },
    Contact {
      name: "Priya Nair",
      role: :staff(fernwood),
      aliases: [Alias { name: "Priya Raman", kind: :past }],
    },
    Contact {
      name: "Samuel Okafor",
      role: :staff(fernwood),
      aliases: [Alias { name: "Sam", kind: :nickname }],
    },
    Contact {
      name: "Dana Whitfield",
      role: :individual(Membership { plan: :hot_desk, shelf: "A2" }),
      aliases: [Alias { name: "Moth & Lamp", kind: :trading }],
    },
    Contact { name: "Leo Marsh", role: :visitor },
  ]
}

pub fn register_of(people: [Contact]) -> Register {
  var book = Register()
  for contact in people { _ = book.add_contact(Contact { ..contact, collectors: [] }) }
  for id, contact in people { book.update_contact(id, contact) }
  book
}

// Marks someone's message as sent on that day.
pub fn tell(edit book: Register, owner: ContactId, number: Int) {
  message = book.message_for(owner, day(number)) else panic("they have no message")
  book.mark_sent(message, day(number))
}

pub fn directory_of(people: [Contact]) -> Directory { register_of(people).directory }
