// The front desk, where mail is logged.
import locale
import ../layout { Layout }
import ../store
import ./intake { Intake }

pub view Desk() at "/" in Layout {
  <title>"Front desk · Mailroom"</title>
  <header>
    <hgroup><h1>"Front desk"</h1><p>{locale.date(store.today, :full)}</p></hgroup>
  </header>
  <div class="desk">
    <Intake/>
  </div>
}
