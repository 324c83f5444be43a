// The other names that a contact's mail comes under.
import ../parts { RemoveButton }
import ../rules/contacts { Alias, AliasKind, ContactId }
import ../store

fn add(id: ContactId, alias: Alias) -> Bool {
  store.change_contact(id, "Added the name {alias.name}.", (edit contact) => {
    if not contact.aliases.has(alias) { contact.aliases.push(copy alias) }
  })
}

fn remove(id: ContactId, alias: Alias) {
  store.change_contact(id, "Removed the name {alias.name}.", (edit contact) => {
    contact.aliases.retain(other => other != alias)
  })
}

pub view Aliases(id: ContactId, names: List<Alias>) {
  var name = ""
  var kind = AliasKind.trading

  fn submit() {
    if add(id, Alias { name: @name.trim(), kind: @kind }) { @name = "" }
  }

  <section id="names" class="paper">
    <h2>"Other names"</h2>
    for at, alias in names key at {
      <div class="entry">
        <span><b>{alias.name}</b><small>{alias.kind.title}</small></span>
        <RemoveButton name={alias.name} on.remove={remove(id, alias)}/>
      </div>
    }
    <form class="one-line" on.submit={submit()}>
      <input aria-label="Another name" placeholder="Another name on their mail" value={edit @name}/>
      <select aria-label="Kind of name" value={edit @kind}>
        for option in AliasKind.all { <option value={option.name}>{option.title}</option> }
      </select>
      <button disabled={@name.is_blank()}>"Add name"</button>
    </form>
  </section>
}
