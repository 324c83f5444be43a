// The list and the form that every kind of dated entry shares.
import locale
import time { Date }
import widgets/dialog { AlertDialog }
import ../clock
import ../parts { RemoveButton }
import ../rules/dated { Period }

fn dates(period: Period) -> Text {
  until = period.until else return "From {locale.date(period.from)}"
  "{locale.date(period.from)} to {locale.date(until)}"
}

fn why_not_in_force(period: Period) -> Text {
  if clock.today < period.from { return "Upcoming" }
  if period.covers(clock.today) { "Overridden" } else { "Ended" }
}

pub view Entry(title: Str, period: Period, is_in_force: Bool, on.remove) {
  <div class="entry">
    <span><b>{title}</b><small>{dates(period)}</small></span>
    if is_in_force {
      <span class="badge success">"In force"</span>
    } else {
      <span class="badge">{why_not_in_force(period)}</span>
    }
    <RemoveButton name={title} on.remove={on.remove()}/>
  </div>
}

// `children` are the entry's own fields, and `is_ready` says that they're filled in.
pub view EntryForm(heading: Str, is_ready: Bool, children: view(), on.save: Period, on.close) {
  var from: Date? = clock.today
  var until: Date? = none
  live period: Period? = if @from is some(first) { Period.between(first, @until) } else { none }

  <AlertDialog aria-label={heading} on.close={on.close()}>
    <h2>{heading}</h2>
    <form on.submit={if @period is some(period) { on.save(period) }}>
      children()
      <label>"First day" <input type="date" value={edit @from}/></label>
      <label>"Last day, if it ends" <input type="date" value={edit @until}/></label>
      if @from is not none and @period is none {
        <p class="danger" role="alert">"The last day can't be before the first."</p>
      }
      <footer>
        <button type="button" on.click={on.close()}>"Cancel"</button>
        <button class="primary" disabled={@period is none or not is_ready}>"Save"</button>
      </footer>
    </form>
  </AlertDialog>
}
