// The shelves, and a table of what's on them. The table's search and filters are in the address.
import locale
import extra/data_table { Column, DataTable, FilterOption, Query, column }
import ../clock
import ../desk/item_dialog
import ../layout { Layout }
import ../parts { ItemLine, StatusBadge }
import ../rules/dated { days_between }
import ../rules/plans { Kind }
import ../rules/status { Status }
import ../store
import ./listing { MailRow, mail_rows, shelf_codes }
import ./views { SavedViews, has_history }
import ./wall { Wall }

fn mail_columns() -> List<Column> {
  statuses = Status.all.map(status => FilterOption { value: status.name, label: status.title })
  kinds = Kind.all.map(kind => FilterOption { value: kind.name, label: kind.title })

  // Every shelf is an option, since the table would drop a filter on one that's empty.
  codes = shelf_codes(store.directory)
  [
    column("label", "Label", cell_class: "wrap", also_shows: ["number", "sender"]),
    column("recipient", "Recipient"),
    column("shelf", "Shelf", options: codes.map(code => FilterOption { value: code, label: code })),
    column("kind", "Kind", options: kinds, hidden: true),
    column("received", "Received"),
    column("held_until", "Held until"),
    column("status", "Status", options: statuses),
  ]
}

pub view Shelves(
  edit search: Text = "",
  edit filter: Text = "",
  edit sort: Text = "",
  edit page: Int = 1,
  edit page_size: Int = 25,
) at "/shelves" in Layout {
  live query = Query {
    search: @search,
    filter: @filter,
    sort: @sort,
    page: @page,
    page_size: @page_size,
  }

  live with_history = has_history(@query)
  live rows = mail_rows(store.book, clock.today, with_history: @with_history)
  live columns = mail_columns()
  live table = data_table.table(
    @rows,
    row => "{row.id}",
    @columns,
    @query,
    default_sort: "received",
    own_filters: ["history"],
    on.query: show(value),
  )
  live lit: Set<Text>? = if @query.is_filtered() {
    Set.of(@table.matching_rows().filter_map(row => row.shelf))
  } else {
    none
  }

  fn show(next: Query) { (@search, @filter, @sort, @page, @page_size) = next.parts() }

  fn toggle_shelf(code: Str) {
    show(@query.with_filter("shelf", code, not @query.filter_values("shelf").has(code)))
  }

  <title>"Shelves · Mailroom"</title>
  <header>
    <h1>"Shelves"</h1>
    <SavedViews query={@query} columns={@columns} on.show={show(value)}/>
  </header>
  <Wall lit={@lit} chosen={@query.filter_values("shelf")} on.toggle={toggle_shelf(value)}/>
  <div class="paper">
    <DataTable table={@table} label="Mail" empty="The shelves are clear.">
      view cell(row, field) { <Cell row={row} field={field}/> }
      view filters() {
        <label>
          <input
            type="checkbox"
            checked={@with_history}
            on.change={show(@query.with_filter_value("history", if checked { "yes" } else { "" }))}
          />
          "Include mail that has left"
        </label>
      }
    </DataTable>
  </div>
}

view Cell(row: MailRow, field: Text) {
  match field {
    "label" => <button class="plain row-link" on.click={item_dialog.open(row.id)}>
      <ItemLine id={row.id}/>
    </button>
    "recipient" => "{row.recipient else "–"}"
    "shelf" => "{row.shelf else "–"}"
    "kind" => "{row.kind.title}"
    "received" => "{locale.date(row.received)}"
    "held_until" => <HeldUntil row={row}/>
    else => <StatusBadge status={row.status}/>
  }
}

view HeldUntil(row: MailRow) {
  if row.held_until is some(until) {
    late = days_between(until, clock.today)
    "{locale.date(until)}"
    if late > 0 {
      <span class="danger">" · {late.with_noun("day", "days")} over"</span>
    }
  } else {
    "–"
  }
}
