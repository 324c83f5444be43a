// The bundles that have gone, each with a slip to print.
import fields
import locale
import time { Date }
import extra/data_table { column }
import widgets/dialog { Dialog }
import ../parts { ItemLine }
import ../rules/items { Bundle, BundleId }
import ../store

data SentRow { id: BundleId, recipient: Text, address: Text, day: Date, count: Int }
pub SentRow is fields.Fields

fn row_of(id: BundleId) -> SentRow {
  record = store.book.sent[id]
  SentRow {
    id,
    recipient: store.directory.name(record.bundle.recipient),
    address: record.bundle.address,
    day: record.day,
    count: record.bundle.items.size,
  }
}

pub view SentBundles() {
  var open_id: BundleId? = none
  live rows = List.filled_by(store.book.sent.size, id => row_of(id))
  live columns = [
    column("recipient", "Recipient"),
    column("address", "Address", cell_class: "wrap"),
    column("day", "Sent"),
    column("count", "Items"),
    column("id", "Bundle"),
  ]
  live table = data_table.table(@rows, row => "{row.id}", @columns, default_sort: "-id")

  <section class="paper">
    <h2>"Sent bundles"</h2>
    <data_table.Table table={@table} label="Sent bundles" empty="No bundle has been sent yet.">
      view cell(row, field) {
        match field {
          "id" => <button class="link" on.click={@open_id = row.id}>"Slip {row.id + 1}"</button>
          "day" => "{locale.date(row.day)}"
          else => "{@table.cell_text(row, field)}"
        }
      }
    </data_table.Table>
    <data_table.Footer table={@table}/>
  </section>
  if @open_id is some(id) { <Slip id={id} on.close={@open_id = none}/> }
}

view Slip(id: BundleId, on.close) {
  record = store.book.sent.get(id) else return

  <Dialog aria-label="Packing slip" on.close={on.close()}>
    <h2>"Bundle {id + 1}, sent {locale.date(record.day)}"</h2>
    <AddressLabel bundle={record.bundle}/>
    <div class="stack">
      for item in record.bundle.items { <ItemLine id={item}/> }
    </div>
    if not store.book.house_address.is_empty() {
      <p class="muted">"If undelivered, return to {store.book.house_address}."</p>
    }
    <footer>
      <button on.click={on.close()}>"Close"</button>
      <button class="primary" on.click={Window.print()}>"Print"</button>
    </footer>
  </Dialog>
}

pub view AddressLabel(bundle: Bundle) {
  <address>
    <strong>{store.directory.name(bundle.recipient)}</strong>
    for at, line in bundle.address.split(',').list() key at { <span>{line.trim()}</span> }
  </address>
}
