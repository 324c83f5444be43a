// A piece of mail, from its arrival until it leaves the building.
import time { Date }
import ./contacts { ContactId }
import ./plans { Kind }

pub type ItemId = Size
pub type BundleId = Size

pub type Fate =
  | waiting
  | collected(by: ContactId, day: Date)
  | forwarded(bundle: BundleId)
  | returned(day: Date)

pub data Item {
  label: Text,
  sender: Text,
  kind: Kind,
  received: Date,
  recipient: ContactId?,
  was_chosen_by_hand: Bool = false,
  fate: Fate = :waiting,
}

// One recipient's mail, packed to go to one address.
pub data Bundle { recipient: ContactId, address: Text, items: List<ItemId> }
pub data SentBundle { bundle: Bundle, day: Date }

pub fn Item.is_waiting(self) -> Bool { @fate is :waiting }

// Gives the chosen items their fate, and leaves the others alone.
pub fn settle(edit all: List<Item>, chosen: [ItemId], fate: Fate) {
  claim all.size == old all.size
  claim every id, was in old all {
    all[id] == if chosen.has(id) { Item { ..was, fate } } else { was }
  }

  for id in 0..all.size {
    if chosen.has(id) { all[id].fate = fate }
  }
}
