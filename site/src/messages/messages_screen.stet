// The messages that are waiting to be sent. The page sends nothing itself.
import icons { Icon }
import extra/data_table/pagination { Pagination }
import widgets/toasts
import ../clock
import ../layout { Layout }
import ../parts { Who }
import ../rules/contacts { ContactId }
import ../rules/messages { Message }
import ../store
import ./drafts { keep_draft, mark_sent }
import ./letter

const page_size = 25
const middle_button = 1

action copy_text(message: Message) {
  queue if running

  if await Clipboard.write(letter.body(message)) {
    keep_draft(message)
    toasts.show("Copied the message for {message.name}.")
  } else {
    toasts.show("This browser wouldn't copy it. Select its text, and copy that.", kind: :error)
  }
}

pub view Messages() at "/messages" in Layout {
  var chosen_page = 1
  live recipients = store.book.to_be_told(clock.today)
  live page_count = @recipients.size.ceil_div(page_size)
  live page = min(@chosen_page, @page_count)

  fn turn_to(number: Int) {
    @chosen_page = number
    Window.scroll_into_view("messages")
  }

  <title>"Messages · Mailroom"</title>
  <header id="messages">
    <hgroup>
      <h1>"Messages"</h1>
      <p>"Open each one in your email program or copy it, send it, and then mark it as sent."</p>
    </hgroup>
  </header>
  if @recipients.is_empty() { <p class="empty">"There's nothing to tell anyone today."</p> }
  <div class="stack">
    for at, id in @recipients if at / page_size == @page - 1 key id { <MessageCard id={id}/> }
  </div>
  if @page_count > 1 {
    <Pagination page={@page} page_count={@page_count} on.change={turn_to(value)}/>
  }
}

view MessageCard(id: ContactId) {
  message = store.book.message_for(id, clock.today) else return

  <article class="paper message" aria-label="Message for {message.name}">
    <div class="addressee">
      <a href="/members/{id}"><Who id={id}/></a>
      if message.email is some(address) {
        <p class="to">{address}</p>
      } else {
        <p class="to muted">"They have no email address. Copy this, and pass it on another way."</p>
      }
      <Buttons message={message}/>
    </div>
    <div class="draft">
      <h2 class.danger={message.lines.any(line => line.is_warning())}>{letter.subject(message)}</h2>
      <p class="text" on.copy={keep_draft(message)}>{letter.body(message)}</p>
    </div>
  </article>
}

view Buttons(message: Message) {
  link = letter.mailto(message)

  if message.email is not none and link is none {
    <p class="to muted">"This address can't be opened from here, so copy the message."</p>
  }
  <div class="row">
    if link is some(href) {
      <a
        class="button small"
        aria-label="Open in email for {message.name}"
        href={href}
        on.click={keep_draft(message)}
        on.auxclick={if event.button == middle_button { keep_draft(message) }}
      >
        <Icon name={icons.mail}/>"Open in email"
      </a>
    }
    <button class="small" aria-label="Copy for {message.name}" on.click={copy_text(message)}>
      <Icon name={icons.clipboard}/>"Copy"
    </button>
    <button
      class="small primary"
      aria-label="Mark as sent to {message.name}"
      on.click={mark_sent(message)}
    >
      "Mark as sent"
    </button>
  </div>
}
