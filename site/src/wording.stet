// How the page words the register's answers.
import locale
import time { Date }
import ./rules/contacts { ContactId }
import ./rules/directory { Directory }
import ./rules/handling { Handling }
import ./rules/plans { Kind }

// Tells two people of one name apart.
pub fn affiliation(known: Directory, id: ContactId, today: Date) -> Text {
  role: Text = match known.contacts[id].role {
    :company(membership) => "Company · {membership.plan.title}"
    :individual(membership) => "Member · {membership.plan.title}"
    :staff(employer) => known.contacts[employer].name
    :visitor => "Visitor"
  }

  last_day = known.last_day(id) else return role
  "{role} · {if last_day < today { "left" } else { "leaves" }} {locale.date(last_day)}"
}

// What to do with an item.
pub fn order(handling: Handling) -> Text {
  match handling {
    :hold(until, _) => "Hold until {locale.date(until)}"
    :forward(address) => "Forward to {address}"
    :send_back(_) => "Return to sender"
  }
}

pub fn reason(known: Directory, id: ContactId, kind: Kind, handling: Handling) -> Text {
  plan = known.membership(id).plan
  match handling {
    :hold(_, :no_instruction) => "The {plan.title} plan holds mail for up to {plan.hold_days} days."
    :hold(_, :instructed) => "There's an instruction to hold their mail."
    :hold(_, :not_on_plan) => "The {plan.title} plan doesn't forward {kind.name}s."
    :hold(_, :no_address) => "They have no forwarding address of their own for today."
    :forward(_) => "There's an instruction to forward their mail."
    :send_back(:instructed) => "There's an instruction to return their mail."
    :send_back(:long_gone) => "They left more than {plan.grace_days} days ago."
  }
}
