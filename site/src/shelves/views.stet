// Saved views are names for a search, filters and an order.
import icons { Icon }
import text_search { equals_no_case }
import extra/data_table { Column, Query }
import widgets/menus
import ../clock
import ../parts { RemoveButton }
import ../saving/saved { SavedView }
import ../store
import ./listing { mail_rows }

const built_in: List<SavedView> = [
  SavedView { name: "All waiting" },
  SavedView { name: "Overdue shelves", filter: "status:overdue", sort: "shelf" },
  SavedView { name: "Due soon", filter: "status:due_soon", sort: "held_until" },
  SavedView { name: "Parcels", filter: "kind:parcel" },
]

fn query_of(saved: SavedView) -> Query {
  Query { search: saved.search, filter: saved.filter, sort: saved.sort }
}

fn is_taken(name: Str) -> Bool {
  (built_in + store.saved.views).any(saved => equals_no_case(saved.name, name))
}

fn save(name: Str, query: Query) {
  saved = SavedView { name, search: query.search, filter: query.filter, sort: query.sort }
  store.change_saved((edit it) => {
    it.views.retain(other => other.name != name)
    it.views.push(copy saved)
    "Saved the view “{name}”."
  })

  menus.close_popover()
}

fn delete(name: Str) {
  store.change_saved((edit it) => {
    it.views.retain(other => other.name != name)
    "Deleted the view “{name}”."
  })
}

pub view SavedViews(query: Query, columns: List<Column>, on.show: Query) {
  <div class="views" role="group" aria-label="Saved views">
    for at, saved in built_in + store.saved.views key at {
      <span class="view">
        <ViewButton
          saved={saved}
          query={query}
          columns={columns}
          on.click={on.show(query_of(saved))}
        />
        if at >= built_in.size {
          <RemoveButton verb="Delete" name={saved.name} on.remove={delete(saved.name)}/>
        }
      </span>
    }
    <menus.Popover class="ghost small" popup_label="Name this view">
      view label() { <Icon name={icons.bookmark_plus}/>"Save this view" }
      <NameForm query={query}/>
    </menus.Popover>
  </div>
}

// The count comes from a table that isn't drawn, so it can't disagree with the one that is.
view ViewButton(saved: SavedView, query: Query, columns: List<Column>, ...button) {
  live own_query = query_of(saved)
  live rows = mail_rows(store.book, clock.today, with_history: has_history(@own_query))
  live table = data_table.table(@rows, row => "{row.id}", columns, @own_query)

  <button
    class="plain"
    aria-pressed={query.search == saved.search and query.filter == saved.filter}
    ...
  >
    <span>{saved.name}</span>" "<b>"{@table.total else 0}"</b>
  </button>
}

pub fn has_history(query: Query) -> Bool { query.filter_value("history") == "yes" }

view NameForm(query: Query) {
  var name = ""
  live is_duplicate = is_taken(@name.trim())

  <form on.submit={save(@name.trim(), query)}>
    <label>"Name" <input autofocus value={edit @name}/></label>
    if @is_duplicate { <p class="danger">"Another view has that name."</p> }
    <button class="primary" disabled={@name.is_blank() or @is_duplicate}>"Save"</button>
  </form>
}
