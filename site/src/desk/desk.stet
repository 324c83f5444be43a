// The front desk, where mail is logged.
import locale
import ../clock
import ../layout { Layout }
import ../rules/status { due_back, with_status }
import ../store
import ./intake { Intake }
import ./tray { Tray }

pub view Desk() at "/" in Layout {
  live unsorted = with_status(store.book, :unsorted, clock.today)
  live logged_today =
    store.book.item_ids().filter(id => store.book.items[id].received == clock.today).reversed()

  <title>"Front desk · Mailroom"</title>
  <header>
    <hgroup><h1>"Front desk"</h1><p>{locale.date(clock.today, :full)}</p></hgroup>
    <Totals/>
  </header>
  <div class="with-aside">
    <Intake/>
    <aside>
      <Tray
        id="unsorted"
        title="Unsorted tray"
        ids={@unsorted}
        empty="Every item has a recipient."
      />
      <Tray id="today" title="Logged today" ids={@logged_today} empty="No post yet today."/>
    </aside>
  </div>
}

view Totals() {
  live waiting = store.book.items.count(item => item.is_waiting())
  live overdue = with_status(store.book, :overdue, clock.today).size
  live messages = store.book.to_be_told(clock.today).size
  live to_forward = with_status(store.book, :to_forward, clock.today).size
  live to_return = due_back(store.book, clock.today).size

  <div class="totals">
    <a href="/shelves"><b>"{@waiting}"</b>" waiting"</a>
    <a href="/shelves?filter=status:overdue&sort=shelf">
      <b class.danger={@overdue > 0}>"{@overdue}"</b>" overdue"
    </a>
    <a href="/messages">
      <b>"{@messages}"</b>if @messages == 1 { " message" } else { " messages" }
    </a>
    <a href="/outgoing"><b>"{@to_forward}"</b>" to forward"</a>
    <a href="/outgoing"><b>"{@to_return}"</b>" to return"</a>
  </div>
}
