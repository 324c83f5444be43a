// A piece of mail, from its arrival until it leaves the building.
import time { Date }
import ./contacts { ContactId }
import ./plans { Kind }

pub type ItemId = Size
pub type BundleId = Size

pub type Fate =
  | waiting
  | collected(by: ContactId, day: Date)
  | forwarded(bundle: BundleId)
  | returned(day: Date)
  | refused(day: Date)  // Its recipient wouldn't take it, so it was returned.

// A message that was sent about an item. The name and the address are as they were that day.
pub data Notice { day: Date, recipient: ContactId, name: Text, email: Text?, is_warning: Bool }

pub data Item {
  label: Text,
  sender: Text,
  kind: Kind,
  received: Date,
  recipient: ContactId?,
  was_chosen_by_hand: Bool = false,
  // Whom its label was remembered for when it was logged.
  remembered_for: ContactId? = none,
  fate: Fate = :waiting,
  notices: List<Notice> = [],
}

// One recipient's mail, packed to go to one address.
pub data Bundle { recipient: ContactId, address: Text, items: List<ItemId> }
pub data SentBundle { bundle: Bundle, day: Date }

pub fn Item.is_waiting(self) -> Bool { @fate is :waiting }

// Whether the chosen items were given their fate, and the others left alone.
pub spec fn is_settled(before: [Item], after: [Item], chosen: [ItemId], fate: Fate) -> Bool {
  after.size == before.size and every id, was in before {
    after[id] == if chosen.has(id) { Item { ..was, fate } } else { was }
  }
}

pub fn settle(edit all: List<Item>, chosen: [ItemId], fate: Fate) {
  claim is_settled(old all, all, chosen, fate)

  for id in 0..all.size {
    if chosen.has(id) { all[id].fate = fate }
  }
}
