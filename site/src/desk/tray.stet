// A short list of items, each of which opens its record.
import ../clock
import ../parts { ItemLine, StatusBadge }
import ../rules/items { ItemId }
import ../rules/status { status_of }
import ../store
import ./item_dialog

pub view Tray(title: Str, ids: List<ItemId>, empty: Str, ...section) {
  <section class="paper" ...>
    <h2>"{title} " <span class="muted">"{ids.size}"</span></h2>
    if ids.is_empty() { <p class="muted">{empty}</p> }
    for id in ids {
      <button class="plain line" on.click={item_dialog.open(id)}>
        <ItemLine id={id}/>
        <StatusBadge status={status_of(store.book, id, clock.today)}/>
      </button>
    }
  </section>
}
