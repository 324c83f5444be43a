// A contact's name, role and email address, as they are while their form is being filled in.
import time { Date }
import ../rules/contacts { Contact, ContactId, EmailAddress, Membership, Role }
import ../rules/plans { Plan }

pub table Standing | title: Str {
  company          | "A company"
  individual       | "A member in their own right"
  staff            | "Staff of a company"
  visitor          | "A visitor who only collects"
}

pub data Details {
  name: Text = "",
  standing: Standing = :company,
  plan: Plan = :resident,
  shelf: Text = "",
  employer: ContactId? = none,
  email: Text = "",
  last_day: Date? = none,
}

pub fn standing_of(contact: Contact) -> Standing {
  match contact.role {
    :company(_) => :company
    :individual(_) => :individual
    :staff(_) => :staff
    :visitor => :visitor
  }
}

// What someone who is already in the register may be changed to.
pub fn Standing.alternatives(self) -> List<Standing> {
  if self is :individual | :staff { [:individual, :staff] } else { [self] }
}

pub fn details_of(contact: Contact) -> Details {
  Details {
    name: contact.name,
    standing: standing_of(contact),
    plan: contact.own_membership()?.plan else :resident,
    shelf: contact.own_membership()?.shelf else "",
    employer: contact.employer(),
    email: contact.email else "",
    last_day: contact.last_day,
  }
}

// Returns none until the form has all that the role needs.
fn Details.role(self) -> Role? {
  membership = Membership { plan: @plan, shelf: @shelf.trim().upper_ascii() }
  match @standing {
    :company | :individual if @shelf.is_blank() => none
    :company => :company(membership)
    :individual => :individual(membership)
    :staff => :staff(try @employer)
    :visitor => :visitor
  }
}

fn Details.email_address(self) -> EmailAddress? { EmailAddress.of(Text(@email.trim())) }

pub fn Details.has_bad_email(self) -> Bool { not @email.is_blank() and @email_address() is none }

pub fn Details.contact(self) -> Contact? {
  if @name.is_blank() { return none }
  if @standing == :visitor { return Contact { name: @name.trim(), role: :visitor } }
  if @has_bad_email() { return none }
  Contact { name: @name.trim(), role: try @role(), email: @email_address(), last_day: @last_day }
}
