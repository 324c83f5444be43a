// The envelope on which a new item's label is typed.
import locale
import ../clock
import ../parts { KindIcon }
import ../pins { Pin, pin_contact }
import ../rules/plans { Kind }
import ../sample
import ../settings/backups
import ../store
import ../wording
import ./choice { RememberBox, can_remember, save_choice }
import ./ranking { Ranking, finding_for, shortlist }
import ./verdict { Verdict }

type Choice = automatic | by_hand(Pin?)

// These outlast the screen, so that a half-typed label survives a trip to add its addressee.
var label = ""
var sender = ""
var kind = Kind.letter
var choice = Choice.automatic
var is_ticked = false

live finding = finding_for(@label)

live recipient = match @choice {
  :automatic => @finding.recipient()
  :by_hand(chosen) => chosen?.id()
}

// A choice was made for the old words, and mustn't carry over to the new ones.
fn set_label(text: Str) {
  @label = text
  (@choice, @is_ticked) = (Choice.automatic, false)
}

fn clear() {
  set_label("")
  (@sender, @kind) = ("", Kind.letter)
}

task clear_on_replacement {
  restart on store.edition

  clear()
}

fn move_choice(step: Int) {
  listed = shortlist(@finding)
  at = listed.find_where(found => found.id == @recipient) else -1
  if listed.get(at + step) is some(next) { @choice = :by_hand(pin_contact(next.id)) }
}

fn log_item() {
  if @label.is_blank() { return }
  (written, from, sort, chosen, owner) = copy (@label, @sender, @kind, @choice, @recipient)
  remembers_label = @is_ticked and can_remember(written, owner)
  is_logged = store.change((edit book, day) => {
    id = book.receive(written.trim(), from.trim(), sort, day)
    if chosen is :by_hand(_) { return save_choice(edit book, id, owner, remembers_label) }
    wording.whereabouts(book, id)
  })

  if not is_logged { return }
  clear()
  Window.focus("label")
}

pub view Intake() {
  <form class="intake" aria-label="Log an item" on.submit={log_item()}>
    <Envelope/>
    if @label.is_blank() {
      <Hints/>
    } else {
      <div class="decision">
        <Verdict recipient={@recipient} kind={@kind} received={clock.today}/>
        <button class="primary">"Log it"</button>
      </div>
      <Ranking
        finding={@finding}
        selected={@recipient}
        group="recipient"
        on.pick={@choice = :by_hand(pin_contact(value))}
      />
      if @choice is :by_hand(_) {
        <RememberBox label={@label} chosen={@recipient} is_ticked={edit @is_ticked}/>
      }
    }
  </form>
}

view Envelope() {
  <div class="envelope">
    <div class="postage" aria-hidden="true">
      <span class="postmark">"Received" <b>{locale.date(clock.today, :month_and_day)}</b></span>
      <span class="postage-stamp"><KindIcon kind={@kind}/>"No. {store.book.items.size + 1}"</span>
    </div>
    <label class="addressee">
      "What's on the label?"
      <input
        id="label"
        autofocus
        autocomplete="off"
        spellcheck="false"
        placeholder="A name, a company, or both"
        value={@label}
        on.input={set_label(value)}
        on.keydown.down.prevent={move_choice(1)}
        on.keydown.up.prevent={move_choice(-1)}
      />
    </label>
    <label class="sender">
      "From"
      <input autocomplete="off" placeholder="Sender, if it says" value={edit @sender}/>
    </label>
    <div class="segmented" role="group" aria-label="Kind">
      for option in Kind.all {
        <button type="button" aria-pressed={@kind == option} on.click={@kind = option}>
          <KindIcon kind={option}/>{option.title}
        </button>
      }
    </div>
  </div>
}

view Hints() {
  <div class="hints">
    <p class="muted">
      "Type it as it's written. " <kbd>"↓"</kbd> " and " <kbd>"↑"</kbd> " pick a recipient, and "
      <kbd>"Enter"</kbd> " logs it."
    </p>
    if store.saved.is_sample {
      <div class="row">
        <span class="muted">"Try"</span>
        for example in sample.labels_to_try {
          <button
            type="button"
            class="small"
            on.click={
              set_label(example)
              Window.focus("label")
            }
          >
            {example}
          </button>
        }
      </div>
      <p class="muted">
        "These members are made up, so try anything. "
        <button type="button" class="link" on.click={backups.start_empty()}>
          "Start your own register"
        </button>
      </p>
    } else if store.directory.contacts.is_empty() {
      <p><a href="/members">"Add your members"</a>" so that labels have someone to match."</p>
    }
  </div>
}
