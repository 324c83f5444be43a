// The labels that are remembered for a recipient.
import ../parts { RemoveButton }
import ../rules/contacts { ContactId }
import ../store

fn remove(id: ContactId, key: Str, written: Str) {
  store.change((edit book, _) => {
    book.forget_label(key, id)
    "Removed the label {written}."
  })
}

pub view RememberedLabels(id: ContactId) {
  live theirs = store.directory.labels.filter((_, label) => label.recipient == id)

  <section id="labels" class="paper">
    <h2>"Remembered labels"</h2>
    if @theirs.is_empty() {
      <p class="muted">"None yet. You can remember a label when you choose them for it by hand."</p>
    }
    for key in @theirs.keys().sorted() {
      label = @theirs.get(key) else continue
      <div class="entry">
        <b>{label.written}</b>
        <RemoveButton
          name={label.written}
          verb="Remove the label"
          on.remove={remove(id, key, label.written)}
        />
      </div>
    }
  </section>
}
