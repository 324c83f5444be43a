// The building's address, the plans' terms, and backups.
import uploads { FileButton }
import ../layout { Layout }
import ../rules/plans { Plan }
import ../store
import ../wording
import ./backups
import ./unread { UnreadSection }

fn save_address(address: Str) {
  store.change((edit book, _) => {
    book.set_house_address(address)
    "Saved the building's address."
  })
}

pub view Settings() at "/settings" in Layout {
  <title>"Settings · Mailroom"</title>
  <header><h1>"Settings"</h1></header>
  <div class="with-aside">
    <div class="stack">
      <HouseAddress key={store.book.house_address}/>
      <section class="paper">
        <h2>"Backups"</h2>
        <p class="muted">
          "The register is kept only in this browser, so download a copy now and then."
        </p>
        <div class="row">
          <button on.click={backups.download()}>"Download a backup"</button>
          <FileButton
            accept=".json"
            multiple={false}
            on.files={for file in value { backups.restore(file) }}
          >
            "Restore a backup"
          </FileButton>
          <button class="danger end" on.click={backups.start_empty()}>"Erase the register"</button>
        </div>
      </section>
      <UnreadSection/>
    </div>
    <aside>
      <section class="paper">
        <h2>"Plans"</h2>
        for plan in Plan.all {
          <div class="entry">
            <span><b>{plan.title}</b><small>{wording.terms(plan)}</small></span>
          </div>
        }
      </section>
    </aside>
  </div>
}

view HouseAddress() {
  var address: Text = store.book.house_address

  <section class="paper">
    <h2>"This building"</h2>
    <p class="muted">"Its address is ignored on labels, and printed on packing slips."</p>
    <form class="one-line" on.submit={save_address(Text(@address.trim()))}>
      <input aria-label="The building's address" value={edit @address}/>
      <button disabled={@address.trim() == store.book.house_address}>"Save"</button>
    </form>
  </section>
}
