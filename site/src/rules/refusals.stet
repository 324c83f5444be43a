// Why the register turned a change down, in words for the person at the desk.
pub table Refusal | message: Str {
  unknown_contact | "That name is no longer in the register."
  role_changed    | "A company, a recipient or a visitor can't become one of the others."
}
