// The frame around every screen.
import icons { Icon }
import router
import widgets/toasts
import widgets/tooltips
import ./desk/item_dialog { ItemDialog }

live section = router.segments().first() else ""

pub view Layout(children: view()) {
  <div class="shell">
    <header>
      <a class="brand" href="/"><Icon name={icons.mailbox}/>"Mailroom"</a>
      <nav>
        <a href="/" aria-current={if @section == "" { "page" }}>
          <Icon name={icons.inbox}/>"Desk"
        </a>
      </nav>
    </header>
    <main class="flow">children()</main>
    <ItemDialog/>
    <toasts.ToastList/>
    <tooltips.Tooltips/>
  </div>
}
