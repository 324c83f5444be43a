// A contact is any company or person that the desk knows.
import json { Json }
import text_search { fold }
import time { Date }
import ./dated { Dated }
import ./plans { Plan }

pub type ContactId = Size

pub data Membership { plan: Plan, shelf: Text }

// Companies and individuals are members. Staff share their employer's plan and shelf. A visitor
// gets no mail here, and is only known because someone named them as a collector.
pub type Role = company(Membership) | individual(Membership) | staff(employer: ContactId) | visitor

pub table AliasKind | title: Str {
  trading           | "Trading name"
  nickname          | "Nickname"
  past              | "Past name"
}

pub data Alias { name: Text, kind: AliasKind }

pub table Instruction | title: Str {
  hold                | "Hold"
  forward             | "Forward"
  send_back           | "Return to sender"
}

// A comma or a semicolon would let one contact's address reach a second person.
pub type EmailAddress = Text where is_email_address(it)

fn is_email_address(text: Str) -> Bool {
  (mailbox, some(domain)) = text.cut('@') else return false
  if mailbox.is_empty() or domain.is_empty() or domain.has('@') { return false }
  not text.chars.any(char => char.is_space() or char is ',' | ';')
}

pub data Contact is Json {
  name: Text,
  role: Role,
  email: EmailAddress? = none,
  last_day: Date? = none,
  aliases: List<Alias> = [],
  instructions: List<Dated<Instruction>> = [],
  addresses: List<Dated<Text>> = [],
  collectors: List<Dated<ContactId>> = [],
}

pub fn Contact.is_person(self) -> Bool { @role is not :company(_) }

pub fn Contact.gets_mail(self) -> Bool { @role is not :visitor }

pub fn Contact.employer(self) -> ContactId? {
  if @role is :staff(employer) { employer } else { none }
}

pub fn Contact.own_membership(self) -> Membership? {
  match @role {
    :company(membership) | :individual(membership) => membership
    :staff(_) | :visitor => none
  }
}

pub fn Contact.past_names(self) -> List<Text> {
  @aliases.filter(alias => alias.kind == :past).map(alias => alias.name)
}

// Adds a name that they've had to their past names, unless mail in that name would already find
// them. Case and accents don't count on a label, so they don't here.
pub fn Contact.keeping_name(self, name: Str) -> Contact {
  claim result == self
    or result == Contact { ..self, aliases: @aliases + [Alias { name, kind: :past }] }
  claim if name == @name or @role is :visitor { result == self }

  is_known = fold(@name) == fold(name) or @past_names().any(past => fold(past) == fold(name))
  if is_known or not @gets_mail() { return self }
  Contact { ..self, aliases: @aliases + [Alias { name, kind: :past }] }
}

pub fn Contact.has_left(self, day: Date) -> Bool { @last_day is some(last) and last < day }

pub fn Contact.has_named(self, collector: ContactId, day: Date) -> Bool {
  @collectors.any(named => named.value == collector and named.period.covers(day))
}
