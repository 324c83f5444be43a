// One item's record, where its recipient can be corrected while it's still here.
import widgets/dialog { Dialog }
import ../parts { ItemLine }
import ../rules/contacts { ContactId }
import ../rules/items { Item, ItemId }
import ../store
import ../wording
import ./ranking { Ranking, shortlist }
import ./verdict { Verdict }

var open_id: ItemId? = none

pub fn open(id: ItemId) { @open_id = id }

fn close() { @open_id = none }

task close_on_replacement {
  restart on store.edition

  close()
}

fn assign(id: ItemId, recipient: ContactId?) {
  is_saved = store.change((edit book, _) => {
    book.assign(id, recipient)
    wording.whereabouts(book, id)
  })

  if is_saved { close() }
}

fn send_back(id: ItemId) {
  if store.send_back([id]) { close() }
}

pub view ItemDialog() {
  if @open_id is some(id) {
    <Dialog class="roomy" aria-label="Item {id + 1}" on.close={close()}>
      if store.book.items.get(id) is some(item) {
        <h2><ItemLine id={id}/></h2>
        <ol class="history">
          for line in wording.history(store.book, item) { <li>{line}</li> }
        </ol>
      } else {
        <p>"This item is no longer in the register."</p>
      }
      if store.book.items.get(id) is some(item) and item.is_waiting() {
        <Correction key={id} id={id} item={item}/>
      } else {
        <footer><button on.click={close()}>"Close"</button></footer>
      }
    </Dialog>
  }
}

view Correction(id: ItemId, item: Item) {
  var chosen: ContactId? = item.recipient
  live ranked = shortlist(item.label)

  <Ranking ranked={@ranked} selected={@chosen} group="correction" on.pick={@chosen = value}/>
  <Verdict recipient={@chosen} kind={item.kind} received={item.received}/>
  <footer>
    <button class="ghost apart" on.click={send_back(id)}>"Return to sender"</button>
    <button on.click={close()}>"Cancel"</button>
    <button class="primary" disabled={@chosen == item.recipient} on.click={assign(id, @chosen)}>
      "Save"
    </button>
  </footer>
}
