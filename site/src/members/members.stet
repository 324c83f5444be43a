// The directory, as a table that can be searched by any name.
import fields
import icons { Icon }
import extra/data_table { DataTable, column }
import ../layout { Layout }
import ../parts { Who }
import ../rules/contacts { ContactId }
import ../rules/status { waiting_for }
import ../store
import ./contact_form { ContactForm }

data ContactRow {
  id: ContactId,
  name: Text,
  aliases: Text,
  member: Text,
  shelf: Text?,
  waiting: Int,
}

pub ContactRow is fields.Fields

fn row_of(id: ContactId) -> ContactRow {
  known = store.directory
  ContactRow {
    id,
    name: known.name(id),
    aliases: known.contacts[id].aliases.map(alias => alias.name).join(", "),
    member: known.name(known.member_of(id)),
    shelf: if known.is_recipient(id) { known.membership(id).shelf } else { none },
    waiting: waiting_for(store.book, id).size,
  }
}

pub view Members() at "/members" in Layout {
  var is_adding = false
  live rows = store.directory.ids().map(id => row_of(id))
  live columns = [
    column("name", "Name", also_shows: ["member"]),
    column("aliases", "Also known as", cell_class: "wrap"),
    column("shelf", "Shelf", filter: true),
    column("waiting", "Waiting"),
  ]
  live table = data_table.table(@rows, row => "{row.id}", @columns, default_sort: "shelf")

  <title>"Members · Mailroom"</title>
  <header>
    <hgroup>
      <h1>"Members"</h1>
      <p>"Companies, staff and collectors, including those who have left."</p>
    </hgroup>
    <button class="primary" on.click={@is_adding = true}>
      <Icon name={icons.plus}/>"Add someone"
    </button>
  </header>
  <div class="paper">
    <DataTable table={@table} label="Directory" empty="Nobody is in the register yet.">
      view cell(row, field) {
        match field {
          "name" => <a class="row-link" href="/members/{row.id}"><Who id={row.id}/></a>
          else => "{@table.cell_text(row, field)}"
        }
      }
    </DataTable>
  </div>
  if @is_adding { <ContactForm on.close={@is_adding = false}/> }
}
