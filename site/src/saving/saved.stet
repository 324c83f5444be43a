// All that's kept in the browser.
import json { Json }
import ../rules/contacts { ContactId }
import ../rules/items { ItemId }
import ../rules/messages { Message }
import ../rules/register { Register }

pub data SavedView { name: Text, search: Text = "", filter: Text = "", sort: Text = "" }

pub type Subject = contact(ContactId) | item(ItemId)

// Each recipient's message as it was last opened or copied, until it's marked as sent.
pub type Drafts = Map<ContactId, Message>

pub data Saved {
  register: Register,
  views: List<SavedView> = [],
  is_sample: Bool = false,
  // Whether a restore or a dismissal has answered the warning about text that couldn't be read.
  is_unread_text_acknowledged: Bool = false,
  // This is new whenever the whole register is replaced, after which an id may be someone else's.
  edition: Text = "",
  // The new people and items that Undo has taken back, whose ids are then used again.
  undone: List<Subject> = [],
  drafts: Drafts = Map(),
}

Saved is Json { is_unread_text_acknowledged as "is_warning_answered" }
