import json
import test_tabs { BrowserTab, css, open_tab, wait }
import ../form_fields { email_field, name_field }
import ../rules/fixtures { dana, day, everyone, register_of }
import ../sample_pages { danas_page, owens_page }
import ../saving/saved { Saved }
import ../steps {
  correct_recipient, edit_details, erase, later_history, log_item, mark_as_sent, told,
}

with test_tabs

const danas_warning =
  "Final warning sent to Dana Whitfield at dana.whitfield@example.com on Mar 1, 2027."

fn recipients(tab: BrowserTab) -> List<Text> { tab.texts(css(".message .who b")) }

test "the sample has ten messages, each about its own recipient's held mail" {
  tab = open_tab("/")
  tab.click(css(".totals a", text: "10 messages"))
  expect recipients(tab).flat_map(name => [name] + told(tab, name)) == [
    "Fernwood Studio",
    "No. 5, a letter from City Council (may be returned from March 8, 2027)",
    "Priya Nair",
    "No. 10, a letter from Alumni Office (held until March 25, 2027)",
    "Samuel Okafor",
    "No. 19, a packet from Stoneground Mills (held until March 31, 2027)",
    "Northlight Films",
    "No. 11, a parcel from Lens Hire North (held until April 10, 2027)",
    "Margaret Doyle",
    "No. 21, a letter from Film Festival Office (held until April 15, 2027)",
    "Kestrel Analytics",
    "No. 9, a letter from Aire Valley Bank (held until April 6, 2027)",
    "Ibrahim Sule",
    "No. 4, a packet from Open University (held until March 21, 2027)",
    "Dana Whitfield",
    "No. 6, a parcel from Brass Fittings Direct (may be returned from March 8, 2027)",
    "No. 7, a letter from HMRC (may be returned from March 8, 2027)",
    "Yuki Tanaka",
    "No. 12, a parcel from Inkwell Printers (held until March 27, 2027)",
    "Owen Pryce",
    "No. 8, a packet from Spoke & Chain (held until March 3, 2027)",
  ]
  expect tab.count(css(".message h2", text: "Final warning: please collect your mail")) == 2
}

test "with no address a message says so, and can still be copied and marked" {
  set_time_limit(2m)
  tab = open_tab("/messages")
  card = "[aria-label='Message for Priya Nair']"
  expect tab.has_text(css(card), "They have no email address.")
  expect tab.count(css("{card} a[href^=mailto]")) == 0 and tab.count(css("a[href^=mailto]")) == 9
  tab.click("Copy for Priya Nair")
  expect (tab.copied() else "").starts_with("Hello Priya Nair,")
  tab.click("Mark as sent to Priya Nair")
  expect later_history(tab, 10) == ["Notice of new mail sent to Priya Nair on Mar 1, 2027."]
}

test "a message opens addressed to its recipient alone, with its text whole" {
  link = open_tab("/messages").attribute("Open in email for Owen Pryce", "href") else ""
  [start, text] = link.split('&').list() else { panic("there should be just a subject and a body") }
  expect start
    == "mailto:owen.pryce@example.com?subject=You%20have%20mail%20at%20the%20front%20desk"
  expect text.starts_with("body=Hello%20Owen%20Pryce%2C%0D%0A%0D%0ANew%20mail")
  expect text.contains("from%20Spoke%20%26%20Chain%20") and text.ends_with("Leeds%20LS1%204AB")
}

test "no address can bring in a second recipient" {
  tab = open_tab(owens_page)
  edit_details(tab, email_field, "o%2C?bcc=dana@example.com")
  tab.click("Messages")
  link = tab.attribute("Open in email for Owen Pryce", "href") else ""
  expect link.starts_with("mailto:o%252C%3Fbcc%3Ddana@example.com?subject=")

  tab.visit(owens_page)
  edit_details(tab, email_field, "Owen<dana@example.com>")
  tab.click("Messages")
  expect tab.count(css("a[href^=mailto]")) == 8
  expect tab.is_visible("This address can't be opened from here, so copy the message.")
}

test "a message that's marked as sent goes into its items' histories, unless that's undone" {
  set_time_limit(2m)
  tab = open_tab("/")
  mark_as_sent(tab, "Dana Whitfield")
  expect recipients(tab).size == 9 and not recipients(tab).has("Dana Whitfield")
  is_undone = each(false, true)
  if is_undone { tab.click("Undo") }
  expect recipients(tab).has("Dana Whitfield") == is_undone
  for number in [6, 7] {
    expect later_history(tab, number) == if is_undone { [] } else { [danas_warning] }
  }
}

test "a warning comes on the day after the hold ends, and counts from the day that it's sent" {
  tab = open_tab("/")
  mark_as_sent(tab, "Owen Pryce")
  wait(2 * 24h)
  expect told(tab, "Owen Pryce") == []
  wait(24h)
  expect told(tab, "Owen Pryce")
    == ["No. 8, a packet from Spoke & Chain (may be returned from March 11, 2027)"]
  wait(2 * 24h)
  expect told(tab, "Owen Pryce")
    == ["No. 8, a packet from Spoke & Chain (may be returned from March 13, 2027)"]
}

test "a corrected recipient gets a warning of their own, and the first one's record stays" {
  set_time_limit(2m)
  tab = open_tab("/")
  mark_as_sent(tab, "Dana Whitfield")
  correct_recipient(tab, 7, "owen")
  tab.click("Desk")
  log_item(tab, "Canal Bikes")
  tab.click("Messages")
  tab.click("Copy for Owen Pryce")
  expect tab.copied() == """
    Hello Owen Pryce,

    This mail is still waiting for you, and we can't keep it much longer. This is a final warning before it goes back:

    - No. 7, a letter from HMRC (may be returned from March 8, 2027)

    New mail has also arrived for you:

    - No. 8, a packet from Spoke & Chain (held until March 3, 2027)
    - No. 22, a letter (held until March 15, 2027)

    Please collect it from the front desk, or let us know if you need more time.

    Best wishes,
    The front desk
    The Foundry, 12 Canal Street, Leeds LS1 4AB
    """

  tab.visit(danas_page)
  edit_details(tab, email_field, "dana@moth.example")
  tab.visit(danas_page)
  edit_details(tab, name_field, "Dana Ash")
  expect later_history(tab, 7) == [danas_warning]
}

test "a double click doesn't mark the message that slides under the pointer" {
  tab = open_tab("/messages")
  tab.hover("Mark as sent to Samuel Okafor")
  place = tab.bounding_box("Mark as sent to Samuel Okafor")
  tab.double_click("Mark as sent to Samuel Okafor")
  expect tab.bounding_box("Mark as sent to Northlight Films").overlaps(place)
  tab.click("Desk")
  expect tab.count(css(".totals a", text: "9 messages")) == 1
}

test "with nobody to tell, the screen says so" {
  tab = open_tab("/")
  erase(tab, button: "Start your own register")
  tab.click(css(".totals a", text: "0 messages"))
  expect tab.is_visible("There's nothing to tell anyone today.")
}

test "a long list is in pages, and goes back one when the last is done" {
  var book = register_of(List.filled(26, everyone()[dana]))
  for owner in 0..26 {
    id = book.receive("The Occupier", "", :letter, day(1))
    book.assign(id, owner)
  }

  tab = open_tab("/messages")
  tab.store(:unsent, "mailroom", json.encode(Saved { register: book }))
  expect recipients(tab).size == 25
  tab.click(css("main nav button", text: "2"))
  expect tab.has_text(css(".message"), "No. 26,")
  tab.click("Mark as sent to Dana Whitfield")
  expect recipients(tab).size == 25 and tab.count(css("main nav")) == 0
}
