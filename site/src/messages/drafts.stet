// A draft is a message as it was last opened or copied, which is what its recipient will read. So a
// message that has changed since then can't be marked as sent.
import ../rules/messages { Message }
import ../rules/refusals { Refusal }
import ../store

// It's saved, since the message may be marked after a reload, or in another tab.
pub fn keep_draft(message: Message) {
  store.change_drafts((edit drafts) => drafts[message.recipient] = copy message)
}

pub fn mark_sent(shown: Message) {
  store.change_with_drafts((edit book, edit drafts, day) => {
    draft = copy drafts.get(shown.recipient)
    if draft is not none and draft != book.message_for(shown.recipient, day) {
      fail Refusal.message_changed
    }

    book.mark_sent(shown, day)
    _ = drafts.swap_remove(shown.recipient)
    "Marked the message for {shown.name} as sent."
  })
}
