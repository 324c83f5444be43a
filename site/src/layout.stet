// The frame around every screen.
import icons { Icon }
import router
import widgets/dialog
import widgets/toasts
import widgets/tooltips
import ./commands
import ./desk/item_dialog { ItemDialog }
import ./pickup/pickup { PickupDialog }
import ./saving/slot
import ./settings/unread { UnreadAlert }
import ./store

live section = router.segments().first() else ""

fn current(name: Str) -> Literal? {
  if @section == name { "page" } else { none }
}

pub view Layout(children: view()) {
  <div class="shell" on.keydown={commands.press(event)}>
    <header>
      <a class="brand" href="/"><Icon name={icons.mailbox}/>"Mailroom"</a>
      <nav>
        <a href="/" aria-current={current("")}><Icon name={icons.inbox}/>"Desk"</a>
        <a href="/shelves" aria-current={current("shelves")}>
          <Icon name={icons.layout_grid}/>"Shelves"
        </a>
        <a href="/messages" aria-current={current("messages")}>
          <Icon name={icons.at_sign}/>"Messages"
        </a>
        <a href="/outgoing" aria-current={current("outgoing")}>
          <Icon name={icons.send}/>"Outgoing"
        </a>
        <a href="/members" aria-current={current("members")}><Icon name={icons.users}/>"Members"</a>
        <a href="/settings" aria-current={current("settings")}>
          <Icon name={icons.settings}/>"Settings"
        </a>
      </nav>
      <div class="row">
        <button
          class="ghost icon"
          aria-label="Find"
          data-tip="Find a person or a shortcut"
          on.click={commands.open_palette()}
        >
          <Icon name={icons.search}/>
        </button>
        <button on.click={pickup.open()}><Icon name={icons.hand_helping}/>"Pickup"</button>
      </div>
    </header>
    // The key closes a screen's forms when the register is replaced.
    <main class="flow" key={store.edition}>
      <Notices/>
      children()
    </main>
    <ItemDialog/>
    <PickupDialog/>
    <dialog.ConfirmDialog/>
    <commands.Palette/>
    <toasts.ToastList/>
    <tooltips.Tooltips/>
  </div>
}

view Notices() {
  <UnreadAlert/>
  if slot.is_out_of_date {
    <p class="alert danger" role="alert">
      "This tab is out of date, and needs a reload. Its latest changes couldn't be saved, and "
      "another tab has saved since. To keep a copy of them, download a backup in Settings first."
    </p>
  } else if slot.has_save_failed {
    <p class="alert danger" role="alert">
      "Your latest changes couldn't be saved. Download a backup before you close this tab."
    </p>
  }
}
