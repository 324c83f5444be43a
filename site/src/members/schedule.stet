// The list and the form that every kind of dated entry shares.
import locale
import time { Date }
import widgets/dialog { AlertDialog }
import ../clock
import ../parts { RemoveButton }
import ../rules/dated { Dated, Period, position_in_force }

fn dates(period: Period) -> Text {
  until = period.until else return "From {locale.date(period.from)}"
  "{locale.date(period.from)} to {locale.date(until)}"
}

fn why_not_in_force(period: Period) -> Text {
  if clock.today < period.from { return "Upcoming" }
  if period.covers(clock.today) { "Overridden" } else { "Ended" }
}

// Of the entries that cover today, only one is in force, unless `can_all_apply`. `on.remove` is
// told an entry's position.
pub view Schedule<T: Copy + Owned>(
  heading: Str,
  button: Str,
  empty: Str,
  entries: List<Dated<T>>,
  title: fn(T) -> Text,
  can_all_apply: Bool = false,
  on.add,
  on.remove: Size,
  ...section,
) {
  live current = position_in_force(entries, clock.today)

  <section class="paper" ...>
    <header>
      <h2>{heading}</h2>
      <button class="small" on.click={on.add()}>{button}</button>
    </header>
    if entries.is_empty() { <p class="muted">{empty}</p> }
    for at, entry in entries key at {
      <div class="entry">
        <span><b>{title(entry.value)}</b><small>{dates(entry.period)}</small></span>
        if @current == at or (can_all_apply and entry.period.covers(clock.today)) {
          <span class="badge success">"In force"</span>
        } else {
          <span class="badge">{why_not_in_force(entry.period)}</span>
        }
        <RemoveButton name={title(entry.value)} on.remove={on.remove(at)}/>
      </div>
    }
  </section>
}

// `children` are the entry's own fields, and `is_ready` says that they're filled in.
pub view EntryForm(
  heading: Str,
  is_ready: Bool = true,
  children: view(),
  on.save: Period,
  on.close,
) {
  var from: Date? = clock.today
  var until: Date? = none
  live period: Period? = if @from is some(first) { Period.between(first, @until) } else { none }

  <AlertDialog aria-label={heading} on.close={on.close()}>
    <h2>{heading}</h2>
    <form on.submit={if @period is some(period) { on.save(period) }}>
      children()
      <label>"First day" <input type="date" value={edit @from}/></label>
      <label>"Last day, if it ends" <input type="date" value={edit @until}/></label>
      if @from is not none and @period is none {
        <p class="danger" role="alert">"The last day can't be before the first."</p>
      }
      <footer>
        <button type="button" on.click={on.close()}>"Cancel"</button>
        <button class="primary" disabled={@period is none or not is_ready}>"Save"</button>
      </footer>
    </form>
  </AlertDialog>
}
