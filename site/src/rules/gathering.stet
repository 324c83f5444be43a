// Sorts what one person may collect into piles, to be fetched from the shelves.
import time { Date }
import ./contacts { ContactId }
import ./items { ItemId }
import ./register { Register, is_entitled }

pub data Pile { key owner: ContactId, shelf: Text, items: List<ItemId> }

// `staying` is other people's mail on the same shelves, which could be picked up by mistake.
pub data Gathered { piles: List<Pile>, staying: List<ItemId> }

spec fn is_waiting_for(book: Register, id: Int, owner: ContactId) -> Bool {
  book.items.get(id) is some(item) and item.is_waiting() and item.recipient == owner
}

pub fn gather(book: Register, person: ContactId, day: Date) -> Gathered {
  // The piles have everything that this person may collect, and nothing else.
  claim every id, item in book.items {
    if item.is_waiting() and is_entitled(book.directory, person, item, day) {
      any pile in result.piles { pile.items.has(id) }
    }
  }

  claim every pile in result.piles {
    every id in pile.items {
      is_waiting_for(book, id, pile.owner)
        and is_entitled(book.directory, person, book.items[id], day)
    }
  }

  var piles = Map<ContactId, Pile>()
  for id, item in book.items {
    invariant every owner, pile in piles {
      pile.owner == owner and every listed in pile.items { is_waiting_for(book, listed, owner) }
    }

    invariant every seen in 0..id {
      if book.items[seen].is_waiting() and book.items[seen].recipient is some(owner) {
        piles.get(owner) is some(pile) and pile.items.has(seen)
      }
    }

    if item.is_waiting() and item.recipient is some(owner) {
      shelf = book.directory.membership(owner).shelf
      piles.get_or_insert(owner, Pile { owner, shelf, items: [] }).items.push(id)
    }
  }

  theirs = piles.values().filter(pile => book.directory.may_collect(person, pile.owner, day))
  beside = piles.values()
    .filter(pile => not theirs.has(pile) and theirs.any(own => own.shelf == pile.shelf))
  Gathered {
    piles: theirs.sorted_by(pile => pile.owner != person),
    staying: beside.flat_map(pile => pile.items).sorted(),
  }
}
