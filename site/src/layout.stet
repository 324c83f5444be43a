// The frame around every screen.
import icons { Icon }
import router
import widgets/toasts
import widgets/tooltips
import ./desk/item_dialog { ItemDialog }
import ./pickup/pickup { PickupDialog }

live section = router.segments().first() else ""

fn current(name: Str) -> Literal? {
  if @section == name { "page" } else { none }
}

pub view Layout(children: view()) {
  <div class="shell">
    <header>
      <a class="brand" href="/"><Icon name={icons.mailbox}/>"Mailroom"</a>
      <nav>
        <a href="/" aria-current={current("")}><Icon name={icons.inbox}/>"Desk"</a>
        <a href="/shelves" aria-current={current("shelves")}>
          <Icon name={icons.layout_grid}/>"Shelves"
        </a>
        <a href="/outgoing" aria-current={current("outgoing")}>
          <Icon name={icons.send}/>"Outgoing"
        </a>
        <a href="/members" aria-current={current("members")}><Icon name={icons.users}/>"Members"</a>
      </nav>
      <div class="row">
        <button on.click={pickup.open()}><Icon name={icons.hand_helping}/>"Pickup"</button>
      </div>
    </header>
    <main class="flow">children()</main>
    <ItemDialog/>
    <PickupDialog/>
    <toasts.ToastList/>
    <tooltips.Tooltips/>
  </div>
}
