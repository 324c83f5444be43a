// Says where an item goes, and why.
import time { Date }
import ../clock
import ../rules/contacts { ContactId }
import ../rules/handling { decide }
import ../rules/plans { Kind }
import ../store
import ../wording

pub view Verdict(recipient: ContactId?, kind: Kind, received: Date) {
  <div class="verdict">
    if recipient is some(id) and store.directory.is_recipient(id) {
      handling = decide(store.directory, id, kind, received, clock.today)
      sort = if store.directory.contacts[id].is_person() { "Personal" } else { "Company" }
      match handling {
        :hold(until, _) if until < clock.today => <span class="stamp overdue">"Overdue"</span>
        :hold(_, _) => <span class="stamp hold">"Hold"</span>
        :forward(_) => <span class="stamp forward">"Forward"</span>
        :send_back(_) => <span class="stamp return">"Return"</span>
      }
      <p>
        <b>
          "Shelf {store.directory.membership(id).shelf} · {wording.order(handling, clock.today)}"
        </b>
        <small>"{sort} mail. {wording.reason(store.directory, id, kind, handling)}"</small>
      </p>
    } else {
      <span class="stamp">"Unsorted"</span>
      <p><b>"Unsorted tray"</b><small>"Nobody can collect it until it has a recipient."</small></p>
    }
  </div>
}
