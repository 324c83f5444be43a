// An id is a position, so when Undo takes back a new person or item, the next one gets the same id.
// A form therefore holds a pin, which never comes to stand for that next one.
import ./saving/saved { Subject }
import ./store

pub data Pin { subject: Subject, times_undone: Int }

pub fn pin(subject: Subject) -> Pin {
  Pin { subject, times_undone: store.saved.undone.count(other => other == subject) }
}

pub fn pin_contact(id: Size?) -> Pin? { pin(:contact(try id)) }

// Returns none once it has been undone.
pub fn Pin.id(self) -> Size? {
  if self != pin(@subject) { return none }
  match @subject {
    :contact(id) | :item(id) => id
  }
}
