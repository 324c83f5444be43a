// Why the register turned a change down, in words for the person at the desk.
pub table Refusal  | message: Str {
  unknown_contact  | "That name is no longer in the register."
  role_changed     | "A company, a recipient or a visitor can't become one of the others."
  contact_changed  | "Their details have changed in the meantime, so start again."
  not_remembered   | "A label needs a recipient, and a letter or a digit, to be remembered."
  already_gone     | "Some of that mail has already left the desk."
  not_theirs       | "That person may not collect all of this mail today."
  not_returnable   | "Some of that mail may not be returned yet, so none of it was."
  bundle_changed   | "That bundle's address or instruction has changed. Check it again."
  message_changed  | "That message has changed since you last opened or copied it, so do that again."
  replaced         | "The register was replaced in another tab, so nothing was saved."
  tab_out_of_date  | "This tab is out of date, so nothing was changed. It needs a reload."
  register_changed | "The register has changed in the meantime, so check and try again."
}
