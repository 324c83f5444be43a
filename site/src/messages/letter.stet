// A message in the words that its recipient reads.
import locale
import ../rules/messages { Line, Message }

pub fn subject(message: Message) -> Text {
  if message.lines.any(line => line.is_warning()) {
    "Final warning: please collect your mail"
  } else {
    "You have mail at the front desk"
  }
}

// Someone's overdue mail is older than the rest of theirs, so it's all still oldest first.
pub fn body(message: Message) -> Text {
  overdue = message.lines.filter(line => line.is_warning())
  new = message.lines.filter(line => not line.is_warning())
  var paragraphs: List<Text> = ["Hello {message.name},"]
  if not overdue.is_empty() {
    paragraphs.push(
      "This mail is still waiting for you, and we can't keep it much longer. "
        + "This is a final warning before it goes back:"
    )
    paragraphs.push(overdue.map(line => bullet(line)).join("\n"))
  }

  if not new.is_empty() {
    paragraphs.push("New mail has {if overdue.is_empty() { "" } else { "also " }}arrived for you:")
    paragraphs.push(new.map(line => bullet(line)).join("\n"))
  }

  paragraphs.push("Please collect it from the front desk, or let us know if you need more time.")
  paragraphs.push("Best wishes,\nThe front desk\n{message.house_address}".trim())
  paragraphs.join("\n\n")
}

fn bullet(line: Line) -> Text {
  from = if line.sender.is_empty() { "" } else { " from {line.sender}" }
  terms = match line.news {
    :new_mail(until) => "held until {locale.date(until, :long)}"
    :final_warning(first) => "may be returned from {locale.date(first, :long)}"
  }

  "- No. {line.id + 1}, a {line.kind.name}{from} ({terms})"
}

// Returns none if there's no address, or it has a character that such a link can't carry.
pub fn mailto(message: Message) -> Href? {
  (address, text) = (try message.email, body(message).replace("\n", "\r\n"))
  link: Href = "mailto:{address}?subject={subject(message)}&body={text}"
  if link.is_valid() { link } else { none }
}
