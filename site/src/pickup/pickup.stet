// The pickup dialog, which gathers everything that one person may collect.
import widgets/dialog { Dialog }
import ../clock
import ../parts { ContactSearch, ItemLine, Who }
import ../pins { Pin, pin, pin_contact }
import ../rules/contacts { ContactId }
import ../rules/gathering { gather }
import ../rules/items { ItemId }
import ../store

var is_open = false
var collector: Pin? = none

live people = store.directory.people()

pub fn open(person: ContactId? = none) { (@is_open, @collector) = (true, pin_contact(person)) }

fn close() { @is_open = false }

task close_on_replacement {
  restart on store.edition

  close()
}

fn hand_over(ids: [ItemId], person: ContactId) {
  is_done = store.change((edit book, day) => {
    book.hand_over(ids, person, day)
    "Handed {ids.size.with_noun("item", "items")} to {book.directory.name(person)}."
  })

  if is_done { close() }
}

pub view PickupDialog() {
  if @is_open {
    <Dialog class="roomy" aria-label="Pickup at the desk" on.close={close()}>
      <h2>"Pickup at the desk"</h2>
      if @collector?.id() is some(person) and @people.has(person) {
        <Handover key={person} person={person}/>
      } else {
        <ChoosePerson/>
      }
    </Dialog>
  }
}

view ChoosePerson() {
  live expected = @people
    .sorted_by(id => Text(store.directory.name(id)))
    .map(id => (id, store.book.collectable(id, clock.today).size))
    .filter(((_, count)) => count > 0)

  <ContactSearch
    label="Who's collecting"
    among={@people}
    has_focus={true}
    on.pick={@collector = pin_contact(value)}
  />
  if @expected.is_empty() { <p class="muted">"Nobody has mail to collect."</p> }
  <div class="expected">
    for (id, count) in @expected key id {
      <button class="plain" on.click={@collector = pin_contact(id)}>
        <Who id={id}/>
        <span class="badge">{count.with_noun("item", "items")}</span>
      </button>
    }
  </div>
  <footer><button on.click={close()}>"Cancel"</button></footer>
}

fn entitlement(person: ContactId, owner: ContactId) -> Text {
  known = store.directory
  if owner == person { return "Their own mail" }
  if known.contacts[owner].has_named(person, clock.today) {
    return "As named collector for {known.name(owner)}"
  }

  "As staff of {known.name(owner)}"
}

view Handover(person: ContactId) {
  // Only what was here at the start is ticked, so an item that another tab logs can't slip in.
  var ticked = Set.of(store.book.collectable(person, clock.today).map(id => pin(:item(id))))
  live gathered = gather(store.book, person, clock.today)
  live chosen =
    store.book.collectable(person, clock.today).filter(id => @ticked.has(pin(:item(id))))

  <div class="collector">
    <Who id={person}/>
    <button class="small" autofocus on.click={@collector = none}>"Change person"</button>
  </div>
  if @gathered.piles.is_empty() {
    <p class="empty">"There's nothing that they may collect today."</p>
  }
  for pile in @gathered.piles {
    <fieldset>
      <legend>"{entitlement(person, pile.owner)} · Shelf {pile.shelf}"</legend>
      for id in pile.items {
        tick = pin(:item(id))
        <label>
          <input
            type="checkbox"
            aria-label="No. {id + 1}"
            checked={@ticked.has(tick)}
            on.change={if checked { @ticked.add(tick) } else { @ticked.swap_remove(tick) }}
          />
          <ItemLine id={id}/>
        </label>
      }
    </fieldset>
  }
  if not @gathered.staying.is_empty() {
    numbers = @gathered.staying.map(id => "No. {id + 1}").join(", ")
    <p class="alert warning">"Not theirs to collect, so leave on the shelf: {numbers}."</p>
  }
  <footer>
    <button on.click={close()}>"Cancel"</button>
    <button
      class="primary"
      disabled={@chosen.is_empty()}
      on.click={hand_over(copy @chosen, person)}
    >
      "Hand over {@chosen.size.with_noun("item", "items")}"
    </button>
  </footer>
}
