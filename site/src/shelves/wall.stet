// The wall of pigeonholes, with the mail that's in each.
import locale
import ../clock
import ../rules/status { Status }
import ../store
import ./listing { Shelf, shelves_of }

const most_pieces_drawn = 6

// The shelves that aren't `lit` are dimmed.
pub view Wall(lit: Set<Text>?, chosen: List<Text>, on.toggle: Text) {
  live all = in_order(shelves_of(store.book, clock.today))

  if not @all.is_empty() {
    <div class="wall" role="group" aria-label="Pigeonholes">
      for shelf in @all {
        <button
          class="plain pigeonhole"
          class.dimmed={lit is some(codes) and not codes.has(shelf.code)}
          aria-pressed={chosen.has(shelf.code)}
          on.click={on.toggle(shelf.code)}
        >
          <Pigeonhole shelf={shelf}/>
        </button>
      }
    </div>
  }
}

fn in_order(take all: List<Shelf>) -> List<Shelf> {
  locale.sort_by(edit all, shelf => shelf.code)
  all
}

view Pigeonhole(shelf: Shelf) {
  overdue = shelf.mail.count(row => row.status == Status.overdue)
  most_urgent_first = shelf.mail.sorted_by(row => Int(row.status))

  <span class="opening">
    for at, row in most_urgent_first if at < most_pieces_drawn {
      <span class="piece {row.kind.name} {row.status.name}"></span>
    }
    if overdue > 0 { <span class="flag">"{overdue} overdue"</span> }
  </span>
  <span class="plate">
    <b>{shelf.code}</b>
    <span class="names">{shelf.members.join(", ")}</span>
    <small>{shelf.mail.size.with_noun("item", "items")}</small>
  </span>
}
