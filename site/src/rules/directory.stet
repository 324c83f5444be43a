// Everyone that the desk knows, the labels that are remembered for them, and who may collect whose
// mail.
import json { Json }
import time { Date }
import ./contacts { Contact, ContactId, Membership }
import ./refusals { Refusal }
import ./splitting { label_key }

pub data Remembered { written: Text, recipient: ContactId }

// A contact's id is its position. Nobody is ever removed, since mail goes on coming for them.
pub type Directory {
  pub readonly contacts: List<Contact> = [],
  // Each is kept under its `label_key`, so a label has one recipient at most. Keys aren't worked
  // out again on reading, or a change in how Stet folds accents could make a register unreadable.
  pub readonly labels: Map<Text, Remembered> = Map(),
}
  claim every key, label in @labels {
    not key.is_empty()
      and label.recipient < @contacts.size
      and @contacts[label.recipient].gets_mail()
  }
  // allow(slow-guard): the inner loop is only over one contact's collectors.
  claim every contact in @contacts { has_known_links(@contacts, contact) }

pub Directory is Json

pub fn Directory.new() -> Directory { Directory {} }

// An employer is always a company, and a collector is always a person.
fn has_known_links(known: [Contact], contact: Contact) -> Bool {
  if contact.employer() is some(id) and (id >= known.size or known[id].is_person()) { return false }
  contact.collectors.all(named => named.value < known.size and known[named.value].is_person())
}

pub fn Directory.add(edit self, take contact: Contact) -> ContactId {
  claim if fails { identical(self, old self) } else { @contacts == old @contacts + [contact] }

  if not has_known_links(@contacts, contact) { fail Refusal.unknown_contact }
  @contacts.push(contact)
  @contacts.size - 1
}

// A person can't be turned into a company, which would make their personal mail the company's.
pub fn Directory.update(edit self, id: ContactId, take contact: Contact) {
  claim @contacts.size == old @contacts.size
  claim every at, was in old @contacts {
    @contacts[at] == if succeeds and at == id { contact.keeping_name(was.name) } else { was }
  }

  claim every at, was in old @contacts {
    @contacts[at].is_person() == was.is_person() and @contacts[at].gets_mail() == was.gets_mail()
  }

  if id >= @contacts.size or not has_known_links(@contacts, contact) {
    fail Refusal.unknown_contact
  }

  if contact.is_person() != @contacts[id].is_person() { fail Refusal.role_changed }
  if contact.gets_mail() != @contacts[id].gets_mail() { fail Refusal.role_changed }
  @contacts[id] = contact.keeping_name(@contacts[id].name)
}

pub fn Directory.remembered_for(self, key: Str) -> ContactId? { @labels.get(key)?.recipient }

// Whether everything is as it was, apart from who has this one label.
pub spec fn differs_only_in(known: Directory, was: Directory, key: Str) -> Bool {
  identical(known.contacts, was.contacts) and every other: Text {
    other == key or known.labels.get(other) == was.labels.get(other)
  }
}

// If someone else had the label, it moves.
pub fn Directory.remember(edit self, written: Str, recipient: ContactId) {
  require @is_recipient(recipient) and not label_key(written).is_empty()

  claim @labels.get(label_key(written)) == Remembered { written, recipient }
  claim differs_only_in(self, old self, label_key(written))

  @labels[label_key(written)] = Remembered { written, recipient }
}

// It's refused unless the label is still theirs, since another tab may have moved it.
pub fn Directory.forget(edit self, key: Str, recipient: ContactId) {
  claim succeeds == ((old self).remembered_for(key) == recipient)
  claim if fails { identical(self, old self) } else { not @labels.has(key) }
  claim differs_only_in(self, old self, key)

  if @remembered_for(key) != recipient { fail Refusal.register_changed }
  @labels.swap_remove(key)
}

pub fn Directory.ids(self) -> List<ContactId> { List.filled_by(@contacts.size, id => id) }

pub fn Directory.people(self) -> List<ContactId> { @ids().filter(id => @contacts[id].is_person()) }

pub fn Directory.name(self, id: ContactId) -> Str { @contacts[id].name }

pub fn Directory.is_recipient(self, id: ContactId) -> Bool {
  id < @contacts.size and @contacts[id].gets_mail()
}

// The member whose plan and shelf a recipient uses: their employer, or else themselves.
pub fn Directory.member_of(self, id: ContactId) -> ContactId { @contacts[id].employer() else id }

pub fn Directory.membership(self, id: ContactId) -> Membership {
  require id < @contacts.size

  spec member = if @contacts[id].role is :staff(employer) { employer } else { id }
  claim @contacts[member].role == :company(result) or @contacts[member].role == :individual(result)

  @contacts[@member_of(id)].own_membership() else panic("a visitor has no membership")
}

// When a company leaves, its staff leave with it.
pub fn Directory.last_day(self, id: ContactId) -> Date? {
  require id < @contacts.size

  spec theirs = @contacts[id].last_day
  spec companys = if @contacts[id].role is :staff(at) { @contacts[at].last_day } else { none }
  claim result == theirs or result == companys
  claim if theirs is some(day) { result is some(last) and last <= day }
  claim if companys is some(day) { result is some(last) and last <= day }

  employers = @contacts[@member_of(id)].last_day
  own = @contacts[id].last_day else return employers
  if employers is some(earlier) and earlier < own { earlier } else { own }
}

// All mail for a person is personal. A company's mail may also go to anyone who still works there.
pub fn Directory.may_collect(self, collector: ContactId, addressee: ContactId, day: Date) -> Bool {
  person = @contacts.get(collector) else return false
  owner = @contacts.get(addressee) else return false
  if not person.is_person() { return false }
  if collector == addressee or owner.has_named(collector, day) { return true }
  person.employer() == addressee and not person.has_left(day)
}
