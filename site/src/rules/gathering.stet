// Sorts what one person may collect into piles, to be fetched from the shelves.
import time { Date }
import ./contacts { ContactId }
import ./items { ItemId }
import ./register { Register }

pub data Pile { key owner: ContactId, shelf: Text, items: List<ItemId> }

// `staying` is other people's mail on the same shelves, which could be picked up by mistake.
pub data Gathered { piles: List<Pile>, staying: List<ItemId> }

pub fn gather(book: Register, person: ContactId, day: Date) -> Gathered {
  var piles = Map<ContactId, Pile>()
  for id, item in book.items {
    if item.is_waiting() and item.recipient is some(owner) {
      shelf = book.directory.membership(owner).shelf
      piles.get_or_insert(owner, Pile { owner, shelf, items: [] }).items.push(id)
    }
  }

  theirs = piles.values().filter(pile => book.directory.may_collect(person, pile.owner, day))
  beside = piles.values()
    .filter(pile => not theirs.has(pile) and theirs.any(own => own.shelf == pile.shelf))
  Gathered {
    piles: theirs.sorted_by(pile => pile.owner != person),
    staying: beside.flat_map(pile => pile.items).sorted(),
  }
}
