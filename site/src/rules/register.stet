// The register is the one value that's saved. Other files can change it only through the methods
// here, and each of those has to keep the claims below, including any that's added later.
import json { Json }
import text_search { fold }
import time { Date }
import ./contacts { Contact, ContactId }
import ./directory { Directory, differs_only_in }
import ./handling { Handling, address_on, decide, instruction_on, is_address_on, is_past_grace }
import ./items { Bundle, BundleId, Item, ItemId, SentBundle, is_settled, settle }
import ./labels { Label }
import ./matching { automatic_match, is_clear_match, is_sole_best_fit }
import ./messages { Message, is_recorded, lines_for, news_of, record }
import ./plans { Kind, forwards }
import ./refusals { Refusal }
import ./splitting { label_key }
import ./warnings { is_free_to_go, may_return }

// An item's id is its position, and so is a bundle's.
pub type Register {
  pub readonly house_address: Text,
  pub readonly directory: Directory,
  pub readonly items: List<Item>,
  pub readonly sent: List<SentBundle>,
}
  // Every id refers to something. These claims are also tested when a backup is read.
  claim every item in @items {
    if item.recipient is some(id) { @directory.is_recipient(id) }
  }
  claim every item in @items {
    if item.remembered_for is some(id) { @directory.is_recipient(id) }
  }
  claim every record in @sent { @directory.is_recipient(record.bundle.recipient) }
  // allow(slow-guard): the inner loop is only over one item's notices.
  claim every item in @items {
    every notice in item.notices { @directory.is_recipient(notice.recipient) }
  }
  // Mail that was collected was somebody's, and a person took it.
  claim every item in @items {
    if item.fate is :collected(by, _) {
      item.recipient is not none
        and by < @directory.contacts.size
        and @directory.contacts[by].is_person()
    }
  }
  claim every item in @items {
    if item.fate is :refused(_) { item.recipient is not none }
  }
  // A forwarded item is listed exactly once by its bundle, which went to its own recipient.
  // allow(slow-guard): the inner loop is only over one bundle.
  claim every id, item in @items {
    if item.fate is :forwarded(number) {
      number < @sent.size
        and item.recipient == @sent[number].bundle.recipient
        and @sent[number].bundle.items.count(listed => listed == id) == 1
    }
  }
  // Each item goes into at most one bundle, since its fate can only name one.
  // allow(slow-guard): for the same reason, the inner loops visit each item once.
  claim every number, record in @sent {
    every id in record.bundle.items { id < @items.size and @items[id].fate == :forwarded(number) }
  }
  // A bundle that has gone never changes, and a new one goes to the address that's valid that day.
  claim every pub method {
    @sent.size >= old @sent.size and every number, record in @sent {
      if number < old @sent.size {
        record == (old @sent)[number]
      } else {
        is_properly_addressed(@directory, @items, record)
      }
    }
  }
  // Nothing is sent on unless it was asked for that day, and the plan forwards that kind of item.
  claim every pub method {
    every number in old @sent.size..@sent.size { is_asked_for(@directory, @items, @sent[number]) }
  }
  // No item is lost, and the record of one that has left never changes.
  claim every pub method {
    @items.size >= old @items.size
      and every id, was in old @items { was.is_waiting() or @items[id] == was }
  }
  // Even while an item waits, its label, sender, kind and date stay as they were logged.
  claim every pub method {
    every id, was in old @items { id < @items.size and is_logged_alike(@items[id], was) }
  }
  // Only marking a message as sent adds to an item's notices, and no edit changes one.
  claim every pub method except [mark_sent] {
    every id, item in @items {
      if id < old @items.size {
        item.notices == (old @items)[id].notices
      } else {
        item.notices.is_empty()
      }
    }
  }
  // Nobody is deleted, and no person becomes a company, whose staff could then take their mail.
  claim every pub method {
    every id, was in old @directory.contacts {
      @directory.contacts.get(id) is some(now) and now.is_person() == was.is_person()
    }
  }
  // Mail goes on coming in an old name, and would be a namesake's if a rename dropped it.
  claim every pub method {
    every id, was in old @directory.contacts {
      if was.gets_mail() {
        @directory.contacts.get(id) is some(now) and goes_by(now, was.name)
      }
    }
  }
  // Dealing with mail never changes anyone's names, instructions, addresses or collectors.
  claim every pub method except [add_contact, update_contact] {
    identical(@directory.contacts, old @directory.contacts)
  }
  // A label is remembered only with a choice by hand, whose own claims say that it takes the tick.
  claim every pub method except [assign, forget_label] {
    identical(@directory.labels, old @directory.labels)
  }
  // Personal mail is released only to its addressee, or to a collector they named for that day.
  claim every pub method {
    every id, item in @items {
      had_left = id < old @items.size and not (old @items)[id].is_waiting()
      had_left or is_properly_released(old @directory, item)
    }
  }
  // Someone's mail goes back only if it's marked for return, if it's overdue a week after a warning
  // that counts, or if they refused it.
  claim every pub method {
    every id, item in @items {
      if item.fate is :returned(day) {
        (old @items).get(id) is some(was)
          and (was == item or is_free_to_go(old @directory, was, day))
      }
    }
  }
  claim every pub method except [record_refusal] {
    every id, item in @items {
      if item.fate is :refused(_) { (old @items).get(id) == item }
    }
  }
  // A label that fits two members equally is never assigned automatically. Only `assign` may mark a
  // recipient as chosen by hand, and its own claims say that it always does.
  claim every pub method except [assign] {
    every id, item in @items {
      is_as_it_was = id < old @items.size and is_assigned_alike(item, (old @items)[id])
      is_as_it_was or is_properly_matched(@directory, @house_address, item)
    }
  }

pub Register is Json

spec fn goes_by(contact: Contact, name: Str) -> Bool {
  fold(contact.name) == fold(name)
    or any alias in contact.aliases { alias.kind == :past and fold(alias.name) == fold(name) }
}

spec fn is_logged_alike(item: Item, was: Item) -> Bool {
  item.label == was.label
    and item.sender == was.sender
    and item.kind == was.kind
    and item.received == was.received
    and item.remembered_for == was.remembered_for
}

spec fn is_assigned_alike(item: Item, was: Item) -> Bool {
  item.recipient == was.recipient and item.was_chosen_by_hand == was.was_chosen_by_hand
}

spec fn is_properly_matched(known: Directory, house_address: Str, item: Item) -> Bool {
  if item.was_chosen_by_hand { return false }
  id = item.recipient else return true
  label = Label.read(item.label, house_address)
  is_sole_best_fit(known, id, label) and is_clear_match(known, id, label)
}

spec fn is_properly_released(known: Directory, item: Item) -> Bool {
  :collected(collector, day) = item.fate else return true
  is_entitled(known, collector, item, day)
}

pub spec fn is_entitled(known: Directory, collector: ContactId, item: Item, day: Date) -> Bool {
  addressee = item.recipient else return false
  owner = known.contacts.get(addressee) else return false
  is_named = any named in owner.collectors {
    named.value == collector and named.period.from <= day <= (named.period.until else day)
  }

  is_staff = known.contacts.get(collector) is some(person)
    and person.role == :staff(addressee)
    and day <= (person.last_day else day)

  if owner.role is :company(_) { is_named or is_staff } else { is_named or collector == addressee }
}

spec fn is_properly_addressed(known: Directory, mail: [Item], record: SentBundle) -> Bool {
  bundle = record.bundle
  owner = known.contacts.get(bundle.recipient) else return false
  is_all_theirs = every id in bundle.items {
    id < mail.size and mail[id].recipient == bundle.recipient
  }

  is_all_theirs and is_address_on(owner, record.day, bundle.address)
}

spec fn is_asked_for(known: Directory, mail: [Item], record: SentBundle) -> Bool {
  owner = record.bundle.recipient
  if not known.is_recipient(owner) or is_past_grace(known, owner, record.day) { return false }
  instruction_on(known, owner, record.day) == :forward and every id in record.bundle.items {
    id < mail.size and forwards(known.membership(owner).plan, mail[id].kind)
  }
}

pub fn Register.new() -> Register {
  Register { house_address: "", directory: Directory(), items: [], sent: [] }
}

pub fn Register.set_house_address(edit self, address: Str) { @house_address = address }

pub fn Register.add_contact(edit self, take contact: Contact) -> ContactId {
  @directory.add(contact)
}

pub fn Register.update_contact(edit self, id: ContactId, take contact: Contact) {
  @directory.update(id, contact)
}

// Logs an item, with its recipient if the label leaves no doubt.
pub fn Register.receive(edit self, label: Str, sender: Str, kind: Kind, day: Date) -> ItemId {
  claim result == old @items.size and @items.size == result + 1
  claim @items[result].recipient == automatic_match(@directory, Label.read(label, @house_address))
  claim @items
    == old @items + [
      Item {
        label,
        sender,
        kind,
        received: day,
        recipient: @items[result].recipient,
        remembered_for: @directory.remembered_for(label_key(label)),
      },
    ]

  reading = Label.read(label, @house_address)
  recipient = automatic_match(@directory, reading)
  remembered_for = @directory.remembered_for(reading.key)
  @items.push(Item { label, sender, kind, received: day, recipient, remembered_for })
  @items.size - 1
}

fn Register.is_waiting(self, id: ItemId) -> Bool { id < @items.size and @items[id].is_waiting() }

// Records the manager's own choice. With none, the item goes back to the unsorted tray.
pub fn Register.assign(
  edit self,
  id: ItemId,
  recipient: ContactId?,
  remembers_label: Bool = false,
) {
  spec is_known = if recipient is some(chosen) { (old @directory).is_recipient(chosen) }
  spec key = label_key((old @items).get(id)?.label else "")
  spec is_memorable = if remembers_label { recipient is not none and not key.is_empty() }
  claim succeeds == ((old self).is_waiting(id) and is_known and is_memorable)
  claim @items.size == old @items.size and every at, was in old @items {
    is_chosen = succeeds and at == id
    @items[at] == if is_chosen { Item { ..was, recipient, was_chosen_by_hand: true } } else { was }
  }

  claim if succeeds and remembers_label {
    @directory.remembered_for(key) == recipient and differs_only_in(@directory, old @directory, key)
  } else {
    identical(@directory, old @directory)
  }

  if not @is_waiting(id) { fail Refusal.already_gone }
  if recipient is some(chosen) and not @directory.is_recipient(chosen) {
    fail Refusal.unknown_contact
  }

  if remembers_label {
    if label_key(@items[id].label).is_empty() { fail Refusal.not_remembered }
    @directory.remember(@items[id].label, recipient else fail Refusal.not_remembered)
  }

  @items[id].recipient = recipient
  @items[id].was_chosen_by_hand = true
}

pub fn Register.forget_label(edit self, key: Str, recipient: ContactId) {
  claim succeeds == ((old @directory).remembered_for(key) == recipient)
  claim if fails { identical(self, old self) } else { not @directory.labels.has(key) }
  claim differs_only_in(@directory, old @directory, key) and identical(@items, old @items)

  @directory.forget(key, recipient)
}

// Returns none for an item that has left, or that has no recipient yet.
pub fn Register.handling(self, id: ItemId, day: Date) -> Handling? {
  claim result
    == if @items.get(id) is some(it) and it.fate is :waiting and it.recipient is some(owner) {
      some(decide(@directory, owner, it.kind, it.received, day))
    } else {
      none
    }

  if not @is_waiting(id) { return none }
  item = @items[id]
  decide(@directory, try item.recipient, item.kind, item.received, day)
}

pub fn Register.item_ids(self) -> List<ItemId> { List.filled_by(@items.size, id => id) }

// The items that have left, and would be waiting again if `backup` took this register's place.
pub fn Register.revived_by(self, backup: Register) -> List<ItemId> {
  claim every id, item in @items {
    is_waiting_there = backup.items.get(id) is some(kept)
      and kept.fate is :waiting
      and kept.label == item.label
      and kept.received == item.received

    result.has(id) == (item.fate is not :waiting and is_waiting_there)
  }

  claim every id in result { id < @items.size }
  claim every at in 1..result.size { result[at - 1] < result[at] }

  @item_ids().filter(id => {
    if @is_waiting(id) or not backup.is_waiting(id) { return false }
    backup.items[id].label == @items[id].label and backup.items[id].received == @items[id].received
  })
}

fn Register.may_release(self, id: ItemId, collector: ContactId, day: Date) -> Bool {
  claim result
    == (@items.get(id) is some(item)
      and item.fate is :waiting
      and is_entitled(@directory, collector, item, day))

  @is_waiting(id)
    and @items[id].recipient is some(addressee)
    and @directory.may_collect(collector, addressee, day)
}

// Everything that one person may take away.
pub fn Register.collectable(self, collector: ContactId, day: Date) -> List<ItemId> {
  claim every id in 0..@items.size { result.has(id) == @may_release(id, collector, day) }

  @item_ids().filter(id => @may_release(id, collector, day))
}

// Hands over all of the items, or none.
pub fn Register.hand_over(edit self, ids: [ItemId], collector: ContactId, day: Date) {
  claim succeeds == (every id in ids { (old self).may_release(id, collector, day) })
  claim if fails { identical(self, old self) }
  claim if succeeds {
    is_settled(old @items, @items, ids, :collected(collector, day))
  }

  if not ids.all(id => @is_waiting(id)) { fail Refusal.already_gone }
  if not ids.all(id => @may_release(id, collector, day)) { fail Refusal.not_theirs }
  settle(edit @items, ids, :collected(collector, day))
}

// Whether there's something to tell them of any of the first `count` items.
spec fn Register.has_news_for(self, owner: Int, day: Date, count: Int) -> Bool {
  any id, item in @items {
    id < count and item.recipient == owner and news_of(@directory, item, day) is not none
  }
}

// Those who have a message to be sent, in the directory's order.
pub fn Register.to_be_told(self, day: Date) -> List<ContactId> {
  claim every owner in 0..@directory.contacts.size {
    result.has(owner) == @has_news_for(owner, day, @items.size)
  }

  claim every at in 1..result.size { result[at - 1] < result[at] }

  var has_news = List.filled(@directory.contacts.size, false)
  for id, item in @items {
    invariant every owner, is_found in has_news { is_found == @has_news_for(owner, day, id) }

    if item.recipient is some(owner) and news_of(@directory, item, day) is not none {
      has_news[owner] = true
    }
  }

  @directory.ids().filter(owner => has_news[owner])
}

// Returns none if they have nothing to be told.
pub fn Register.message_for(self, owner: ContactId, day: Date) -> Message? {
  claim (result is not none) == @has_news_for(owner, day, @items.size)
  claim if result is some(message) { message.lines == lines_for(@directory, @items, owner, day) }

  // Nobody learns of another's mail, whether that's their employer, their staff or their collector.
  claim if result is some(message) {
    message.recipient == owner
      and message.name == @directory.contacts[owner].name
      and message.email == @directory.contacts[owner].email
      and every line in message.lines { @items[line.id].recipient == owner }
  }

  lines = lines_for(@directory, @items, owner, day)
  if lines.is_empty() { return none }
  contact = @directory.contacts[owner]
  Message {
    recipient: owner,
    name: contact.name,
    email: contact.email,
    lines,
    house_address: @house_address,
  }
}

// The message is checked again here, since it may have been written yesterday, or in another tab.
pub fn Register.mark_sent(edit self, message: Message, day: Date) {
  claim succeeds == ((old self).message_for(message.recipient, day) == message)
  claim if fails {
    identical(self, old self)
  } else {
    is_recorded(old @items, @items, message, day)
  }

  if @message_for(message.recipient, day) != message { fail Refusal.register_changed }
  record(edit @items, message, day)
}

pub fn Register.may_send_back(self, id: ItemId, day: Date) -> Bool {
  claim result
    == (@items.get(id) is some(item)
      and item.fate is :waiting
      and is_free_to_go(@directory, item, day))

  @is_waiting(id) and may_return(@directory, @items[id], day)
}

// Returns all of the items, or none.
pub fn Register.send_back(edit self, ids: [ItemId], day: Date) {
  claim succeeds == (every id in ids { (old self).may_send_back(id, day) })
  claim if fails { identical(self, old self) }
  claim if succeeds { is_settled(old @items, @items, ids, :returned(day)) }

  if not ids.all(id => @is_waiting(id)) { fail Refusal.already_gone }
  if not ids.all(id => @may_send_back(id, day)) { fail Refusal.not_returnable }
  settle(edit @items, ids, :returned(day))
}

// Returns an item because its recipient refused it. Nobody else's refusal will do.
pub fn Register.record_refusal(edit self, id: ItemId, by: ContactId, day: Date) {
  claim succeeds == ((old self).is_waiting(id) and (old @items)[id].recipient == by)
  claim if fails { identical(self, old self) }
  claim if succeeds { is_settled(old @items, @items, [id], :refused(day)) }

  if not @is_waiting(id) { fail Refusal.already_gone }
  if @items[id].recipient != by { fail Refusal.register_changed }
  settle(edit @items, [id], :refused(day))
}

// The claims' own account of `belongs_in`, so that one slip can't change both.
spec fn Register.is_due_in(self, id: Int, bundle: Bundle, day: Date) -> Bool {
  item = @items.get(id) else return false
  item.recipient == bundle.recipient and @handling(id, day) == some(:forward(bundle.address))
}

spec fn Register.may_send(self, bundle: Bundle, day: Date) -> Bool {
  bundle.items.size > 0 and every id in bundle.items {
    @is_due_in(id, bundle, day) and bundle.items.count(listed => listed == id) == 1
  }
}

// Packs all that's to be forwarded on a day, in one bundle for each recipient.
pub fn Register.bundles_due(self, day: Date) -> List<Bundle> {
  claim every bundle in result { @may_send(bundle, day) }
  claim result.all_distinct(bundle => bundle.recipient)
  claim every id in 0..@items.size {
    if @handling(id, day) is some(:forward(_)) {
      any bundle in result { bundle.items.has(id) }
    }
  }

  var due = Map<ContactId, Bundle>()
  for id, item in @items {
    invariant every owner, bundle in due { bundle.recipient == owner and bundle.items.size > 0 }
    invariant every owner, bundle in due {
      owner < @directory.contacts.size
        and address_on(@directory.contacts[owner], day) == bundle.address
    }

    invariant every _, bundle in due {
      every packed in bundle.items { packed < id and @is_due_in(packed, bundle, day) }
    }

    invariant every _, bundle in due {
      every packed in bundle.items { bundle.items.count(listed => listed == packed) == 1 }
    }

    invariant every seen in 0..id {
      if @handling(seen, day) is some(:forward(_)) {
        @items[seen].recipient is some(owner)
          and due.get(owner) is some(bundle)
          and bundle.items.has(seen)
      }
    }

    recipient = item.recipient else continue
    if @handling(id, day) is some(:forward(address)) {
      due.get_or_insert(recipient, Bundle { recipient, address, items: [] }).items.push(id)
    }
  }

  due.values()
}

fn Register.belongs_in(self, id: ItemId, bundle: Bundle, day: Date) -> Bool {
  @handling(id, day) == some(:forward(bundle.address)) and @items[id].recipient == bundle.recipient
}

// The bundle is checked again here, since it may have been packed yesterday, or in another tab.
pub fn Register.send_bundle(edit self, bundle: Bundle, day: Date) -> BundleId {
  claim succeeds == (old self).may_send(bundle, day)
  claim if succeeds {
    is_settled(old @items, @items, bundle.items, :forwarded(result))
  }

  claim if fails { identical(self, old self) } else { @sent[result] == SentBundle { bundle, day } }

  if bundle.items.is_empty() or not bundle.items.all(id => @is_waiting(id)) {
    fail Refusal.already_gone
  }

  if not bundle.items.all(id => @belongs_in(id, bundle, day)) { fail Refusal.bundle_changed }
  if bundle.items.any(id => bundle.items.count(listed => listed == id) != 1) {
    fail Refusal.bundle_changed
  }

  settle(edit @items, bundle.items, :forwarded(@sent.size))
  @sent.push(SentBundle { bundle, day })
  @sent.size - 1
}

pub proof fn no_item_is_in_two_bundles(book: Register, id: ItemId, a: BundleId, b: BundleId) {
  require a < book.sent.size and b < book.sent.size
  claim if book.sent[a].bundle.items.has(id) and book.sent[b].bundle.items.has(id) { a == b }
}
