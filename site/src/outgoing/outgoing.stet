// What leaves by post today: bundles to forward, and items to return.
import ../clock
import ../desk/item_dialog
import ../layout { Layout }
import ../parts { ItemLine }
import ../rules/items { Bundle, ItemId }
import ../rules/status { due_back, stuck }
import ../store
import ../wording
import ./sent { AddressLabel, SentBundles }

// When a bundle or a return goes, the next one slides under the pointer. These actions wait a
// moment, so that a double click doesn't send that one too.
const double_click_time = 400ms

action send(bundle: Bundle) {
  skip if running

  store.change((edit book, day) => {
    number = book.send_bundle(bundle, day)
    "Bundle {number + 1} is on its way to {book.directory.name(bundle.recipient)}."
  })

  await sleep(double_click_time)
}

action send_back(ids: List<ItemId>) {
  skip if running

  store.send_back(ids)
  await sleep(double_click_time)
}

pub view Outgoing() at "/outgoing" in Layout {
  live bundles = store.book.bundles_due(clock.today)
  live returns = due_back(store.book, clock.today)
  live held_back = stuck(store.book, clock.today)

  <title>"Outgoing · Mailroom"</title>
  <header>
    <hgroup>
      <h1>"Outgoing"</h1>
      <p>"One bundle for each recipient, to the address that's valid today."</p>
    </hgroup>
  </header>
  if @bundles.is_empty() { <p class="empty">"There's nothing to forward today."</p> }
  <div class="bundles">
    for bundle in @bundles key bundle.recipient { <BundleCard bundle={bundle}/> }
  </div>
  <div class="columns">
    <Returns shown={@returns}/>
    <section id="stuck" class="paper">
      <h2>"Can't be forwarded"</h2>
      if @held_back.is_empty() { <p class="muted">"Nothing is held back."</p> }
      for id in @held_back {
        <Explained id={id}>
          <button class="small" aria-label="Open No. {id + 1}" on.click={item_dialog.open(id)}>
            "Open"
          </button>
        </Explained>
      }
    </section>
  </div>
  <SentBundles/>
}

// A view's parameter holds what was last drawn, so Return all takes nothing that wasn't shown.
view Returns(shown: List<ItemId>) {
  <section id="returns" class="paper">
    <header>
      <h2>"To return"</h2>
      if not shown.is_empty() {
        <button class="small" on.click={send_back(shown)}>"Return all"</button>
      }
    </header>
    if shown.is_empty() { <p class="muted">"Nothing has to go back."</p> }
    for id in shown {
      <Explained id={id} is_going_back={true}>
        <button class="small" aria-label="Return No. {id + 1}" on.click={send_back([id])}>
          "Return"
        </button>
      </Explained>
    }
  </section>
}

view BundleCard(bundle: Bundle) {
  <article class="bundle">
    <AddressLabel bundle={bundle}/>
    for id in bundle.items { <ItemLine id={id}/> }
    <footer>
      <span>"From shelf {store.directory.membership(bundle.recipient).shelf}"</span>
      <button
        class="primary"
        aria-label="Send bundle to {store.directory.name(bundle.recipient)}"
        on.click={send(bundle)}
      >
        "Send bundle"
      </button>
    </footer>
  </article>
}

view Explained(id: ItemId, is_going_back: Bool = false, children: view()) {
  handling = store.book.handling(id, clock.today) else return
  item = store.book.items[id]
  owner = item.recipient else return
  reason = if is_going_back {
    wording.reason_to_return(store.directory, owner, item, handling)
  } else {
    wording.reason(store.directory, owner, item.kind, handling)
  }

  <div class="explained">
    <ItemLine id={id}/>
    children()
    <p class="reason">{reason}</p>
    if is_going_back {
      <p class="shelf">"From shelf {store.directory.membership(owner).shelf}"</p>
    }
  </div>
}
