// What the page offers when it couldn't read the saved register.
import browser
import ../saving/slot
import ../store

pub view UnreadAlert() {
  if slot.needs_unread_alert {
    <div class="alert danger stack" role="alert">
      <p>
        "The saved register couldn't be read, so this may not be your own. "
        "Restore a backup in Settings."
      </p>
      <div class="row">
        <Downloads/>
        <button on.click={store.dismiss_unread_text()}>"Dismiss this warning"</button>
      </div>
    </div>
  }
}

pub view UnreadSection() {
  if not slot.unread_texts.is_empty() {
    <section id="unread" class="paper">
      <h2>"Unread text"</h2>
      <p class="muted">"What the page couldn't read is kept exactly as it was saved."</p>
      <div class="row"><Downloads/></div>
    </section>
  }
}

view Downloads() {
  for at, text in slot.unread_texts key at {
    <button on.click={Files.download(File([text], "mailroom-unread-{at + 1}.txt"))}>
      if slot.unread_texts.size == 1 {
        "Download the unread text"
      } else {
        "Download unread text {at + 1}"
      }
    </button>
  }
}
