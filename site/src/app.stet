// The mailroom register. Its rules are in rules/, and store.stet and saving/ keep it in the
// browser. Each other folder has one screen or dialog.
import calls { CallError }
import widgets/dialog
import ./desk/desk
import ./layout { Layout }
import ./members/members
import ./members/profile
import ./messages/messages_screen
import ./outgoing/outgoing
import ./settings/backups
import ./settings/settings_screen
import ./shelves/shelves

claim before backups.replace_everything(_, _) { dialog.confirm returned true }

view NotFound(error: CallError) at else in Layout {
  <title>"Not found · Mailroom"</title>
  <div class="empty">
    <h1>"Not known at this address"</h1>
    <p>{error.message}</p>
    <a href="/">"Back to the desk"</a>
  </div>
}
