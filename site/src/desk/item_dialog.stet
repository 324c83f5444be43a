// One item's record, where its recipient can be corrected while it's still here.
import widgets/dialog { Dialog }
import ../clock
import ../parts { ItemLine }
import ../pins { Pin, pin, pin_contact }
import ../rules/contacts { ContactId }
import ../rules/items { Item, ItemId }
import ../store
import ../wording
import ./choice { RememberBox, can_remember, save_choice }
import ./ranking { Ranking, finding_for }
import ./verdict { Verdict }

var opened: (ItemId, Pin)? = none

pub fn open(id: ItemId) { @opened = (id, pin(:item(id))) }

fn close() { @opened = none }

task close_on_replacement {
  restart on store.edition

  close()
}

fn assign(id: ItemId, recipient: ContactId?, remembers_label: Bool) {
  is_saved = store.change((edit book, _) => save_choice(edit book, id, recipient, remembers_label))
  if is_saved { close() }
}

fn send_back(id: ItemId) {
  if store.send_back([id]) { close() }
}

fn record_refusal(id: ItemId, by: ContactId) {
  is_saved = store.change((edit book, day) => {
    book.record_refusal(id, by, day)
    "Returned No. {id + 1}, which {book.directory.name(by)} refused."
  })

  if is_saved { close() }
}

pub view ItemDialog() {
  if @opened is some((id, pinned)) {
    found = if pinned.id() is none { none } else { store.book.items.get(id) }
    <Dialog class="roomy" aria-label="Item {id + 1}" on.close={close()}>
      if found is some(item) {
        <h2><ItemLine id={id}/></h2>
        <ol class="history">
          for line in wording.history(store.book, item) { <li>{line}</li> }
        </ol>
      } else {
        <p>"This item is no longer in the register."</p>
      }
      if found is some(item) and item.is_waiting() {
        <Correction key={id} id={id} item={item}/>
      } else {
        <footer><button on.click={close()}>"Close"</button></footer>
      }
    </Dialog>
  }
}

view Correction(id: ItemId, item: Item) {
  var picked: Pin? = pin_contact(item.recipient)
  var is_ticked = false
  live chosen: ContactId? = @picked?.id()
  live is_by_hand = @chosen != item.recipient or item.was_chosen_by_hand
  live remembers_label = @is_ticked and @is_by_hand and can_remember(item.label, @chosen)
  live finding = finding_for(item.label)
  live may_return = store.book.may_send_back(id, clock.today)

  if not @may_return { <Waiting id={id} item={item}/> }
  <Ranking
    finding={@finding}
    selected={@chosen}
    group="correction"
    on.pick={@picked = pin_contact(value)}
  />
  if @is_by_hand {
    <RememberBox label={item.label} chosen={@chosen} is_ticked={edit @is_ticked}/>
  }
  <Verdict recipient={@chosen} kind={item.kind} received={item.received}/>
  <footer>
    if @may_return {
      <button class="ghost apart" on.click={send_back(id)}>"Return to sender"</button>
    } else if item.recipient is some(owner) {
      <button class="ghost apart" on.click={record_refusal(id, owner)}>"Return as refused"</button>
    }
    <button on.click={close()}>"Cancel"</button>
    <button
      class="primary"
      disabled={@chosen == item.recipient and not @remembers_label}
      on.click={assign(id, @chosen, @remembers_label)}
    >
      "Save"
    </button>
  </footer>
}

view Waiting(id: ItemId, item: Item) {
  owner = item.recipient else return
  handling = store.book.handling(id, clock.today) else return

  <p id="wait">
    "{wording.wait(store.directory, owner, item, handling, clock.today)} "
    "For now, it can go back only if {store.directory.name(owner)} refuses it."
  </p>
}
