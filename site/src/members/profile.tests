import test_tabs { BrowserTab, css, open_tab, wait }
import ../form_fields {
  address_field, alias_field, email_field, last_day_field, leaving_field, name_field, plan_field,
  shelf_field,
}
import ../sample_pages { danas_page, owens_page, rosas_page, sams_page, yukis_page }
import ../steps {
  begin_address, begin_collector, begin_visitor, edit_details, employ_at_kestrel, instruct,
  log_item, save_entry, verdict,
}

with test_tabs

test "a new name is matched, and a removed one no longer is" {
  tab = open_tab(danas_page)
  tab.type(alias_field, "Dee")
  tab.type("Kind of name", "Nickname")
  tab.click("Add name")
  tab.click("Remove Moth & Lamp")
  expect tab.texts(css("#names b, #names small")) == ["Dee", "Nickname"]
  tab.click("Desk")
  log_item(tab, "Dee Whitfield")
  expect tab.is_visible("No. 22 is on shelf B1, for Dana Whitfield.")
  log_item(tab, "Moth & Lamp")
  expect tab.is_visible("No. 23 is in the unsorted tray.")
}

test "a double click removes only one name" {
  tab = open_tab(sams_page)
  tab.double_click("Remove Sam")
  expect tab.texts(css("#names b")) == ["Slow Loaf Bakery"]
}

test "a hold interrupts forwarding until it's removed" {
  tab = open_tab(yukis_page)
  tab.click("Add instruction")
  tab.type(last_day_field, "2027-02-28")
  expect tab.is_visible("The last day can't be before the first.") and tab.is_disabled("Save")
  save_entry(tab, last: "2027-03-04")
  expect tab.texts(css("#instructions small, #instructions .badge"))
    == ["Feb 19, 2027 to Mar 26, 2027", "Overridden", "Mar 1, 2027 to Mar 4, 2027", "In force"]
  expect tab.texts(css("#waiting .badge")) == ["Held", "Held"]
  tab.click("Remove Hold")
  expect tab.texts(css("#waiting .badge")) == ["Held", "To forward"]
}

test "an address isn't used before its first day" {
  tab = open_tab(yukis_page)
  tab.click("Add address")
  expect tab.is_disabled("Save")
  tab.type(address_field, "3 Quay Street, Falmouth")
  save_entry(tab, first: "2027-03-02")
  expect tab.texts(css("#addresses .badge")) == ["In force", "Upcoming"]
  tab.click("Remove The Old Chapel, St Ives TR26 1HT")
  expect tab.is_visible("Personal mail. They have no forwarding address of their own for today.")
}

test "a visitor or a member can collect only while they're named" {
  tab = open_tab(danas_page)
  begin_visitor(tab, "Kit Whitfield")
  tab.click("Save")
  begin_collector(tab, "amara")
  tab.click("Save")
  expect tab.texts(css("#collectors b")) == ["Kit Whitfield", "Amara Diallo"]
  expect tab.texts(css("#collectors .badge")) == ["In force", "In force"]
  tab.click("Remove Amara Diallo")
  tab.click("Pickup")
  expect not tab.texts(css(".expected b")).has("Amara Diallo")
  tab.click(css(".expected b", text: "Kit Whitfield"))
  tab.click("Hand over 2 items")
  expect tab.is_visible("No mail is waiting.")
}

test "a pickup can start from a person's page" {
  tab = open_tab(yukis_page)
  tab.click("Start a pickup")
  expect tab.texts(css("fieldset b")) == ["Paper Crane Press", "Yuki Tanaka"]
}

test "a collector who is named for some days is offered the mail on those days only" {
  tab = open_tab(danas_page)
  begin_visitor(tab, "Kit Whitfield")
  save_entry(tab, first: "2027-03-02", last: "2027-03-03")
  for badge in ["Upcoming", "In force", "In force", "Ended"] {
    expect tab.texts(css("#collectors .badge")) == [badge]
    tab.click("Pickup")
    expect tab.texts(css(".expected b")).has("Kit Whitfield") == (badge == "In force")
    tab.click("Cancel")
    wait(24h)
  }
}

test "removing one of a collector's periods leaves their other" {
  tab = open_tab(sams_page)
  begin_collector(tab, "priya")
  save_entry(tab, first: "2027-04-01")
  tab.click(css("#collectors .entry:has(.success) button"))
  expect tab.texts(css("#collectors b, #collectors small")) == ["Priya Nair", "From Apr 1, 2027"]
}

test "an address isn't used after its last day" {
  tab = open_tab(yukis_page)
  begin_address(tab, "3 Quay Street, Falmouth")
  save_entry(tab, last: "2027-03-01")
  expect tab.is_visible("Shelf B2 · Forward to 3 Quay Street, Falmouth")
  wait(24h)
  expect tab.is_visible("Shelf B2 · Forward to The Old Chapel, St Ives TR26 1HT")
}

test "removing an overridden address leaves the same one that was entered again" {
  tab = open_tab(yukis_page)
  for address in ["1 Right Road", "2 Wrong Road", "1 Right Road"] {
    begin_address(tab, address)
    tab.click("Save")
  }

  tab.click(css("#addresses .entry:nth-of-type(2) button"))
  expect verdict(tab) == "Shelf B2 · Forward to 1 Right Road"
  expect tab.texts(css("#addresses b"))[1..] == ["2 Wrong Road", "1 Right Road"]
}

test "removing an overridden instruction leaves the same one that was entered again" {
  tab = open_tab(sams_page)
  for instruction in ["Hold", "Return to sender", "Hold"] { instruct(tab, instruction) }

  tab.click(css("#instructions .entry:nth-of-type(1) button"))
  expect tab.texts(css("#waiting .badge")) == ["Held"]
  expect tab.texts(css("#instructions b")) == ["Return to sender", "Hold"]
}

test "an instruction to return mail applies on the days that were entered" {
  tab = open_tab(sams_page)
  instruct(tab, "Return to sender", first: "2027-03-02", last: "2027-03-02")
  for badge in ["Due soon", "To return", "Held"] {
    expect tab.texts(css("#waiting .badge")) == [badge]
    wait(24h)
  }
}

test "a change of name keeps someone's last day, instructions, addresses and collectors" {
  tab = open_tab(each(rosas_page, sams_page))
  the_rest = css("hgroup p, section:not(#names) .entry")
  before = tab.texts(the_rest)
  names = tab.texts(css("#names b")) + tab.texts(css("h1"))
  edit_details(tab, name_field, "Robin Ash")
  expect tab.texts(css("h1")) == ["Robin Ash"]
  expect tab.texts(the_rest) == before
  expect tab.texts(css("#names b")) == names
}

test "a form that was left open doesn't erase a last day from another tab" {
  (stale, other) = (open_tab(sams_page), open_tab(sams_page))
  stale.click("Edit")
  edit_details(other, leaving_field, "2027-02-01")
  stale.type(name_field, "Samuel Okafor-Ash")
  stale.click("Save")
  other.click("Start a pickup")
  expect other.texts(css("legend")) == ["Their own mail · Shelf A1"]
}

type Detail = name | plan | shelf | employer | email | last_day

fn save_a_new(tab: BrowserTab, detail: Detail) {
  match detail {
    :name => tab.type(name_field, "Robin Ash")
    :plan => tab.type(plan_field, "Private office")
    :shelf => tab.type(shelf_field, "C1")
    :employer => employ_at_kestrel(tab)
    :email => tab.type(email_field, "robin@example.com")
    :last_day => tab.type(leaving_field, "2027-04-01")
  }

  tab.click("Save")
}

test "whatever two tabs edit at once, the first change stays and the second is told" {
  set_time_limit(2m)
  (first, second) = (open_tab(danas_page), open_tab(danas_page))
  first.click("Edit")
  second.click("Edit")
  save_a_new(first, each(Detail.all))
  details = css("hgroup, #plan")
  saved = first.texts(details)
  save_a_new(second, each(Detail.all))
  expect first.texts(details) == saved
  expect second.is_visible("Their details have changed in the meantime, so start again.")
}

test "an open form is still saved after another tab changes something that isn't in it" {
  (form, other) = (open_tab(danas_page), open_tab(danas_page))
  form.click("Edit")
  other.click("Remove Moth & Lamp")
  save_a_new(form, :name)
  expect other.texts(css("h1, #names b")) == ["Robin Ash", "Dana Whitfield"]
}

test "a new visitor is another person, even with the name of one who's already there" {
  tab = open_tab(owens_page)
  begin_visitor(tab, "Leo Marsh")
  tab.click("Save")
  tab.click("Pickup")
  expect tab.count(css(".expected b", text: "Leo Marsh")) == 2
  expect tab.count(css(".expected button", showing: "Leo Marsh"), showing: "Visitor") == 2
  expect tab.count(css(".expected button", showing: "Leo Marsh"), showing: "1 item") == 2
}

test "each dated list says when it's empty, and what was added or removed" {
  tab = open_tab(danas_page)
  expect tab.texts(css("#instructions :is(h2, p), #addresses :is(h2, p), #collectors :is(h2, p)"))
    == [
      "Instructions",
      "They've given no instructions of their own.",
      "Forwarding addresses",
      "Nothing can be forwarded without one.",
      "Named collectors",
      "They haven't named anyone to collect for them.",
    ]
  instruct(tab, "Forward")
  expect tab.is_visible("Added the instruction.")
  begin_address(tab, " 3 Quay Street ")
  tab.click("Save")
  expect tab.is_visible("Added the address.")
  tab.click("Remove Forward")
  expect tab.is_visible("Removed the instruction.")
  tab.click("Remove 3 Quay Street")
  expect tab.is_visible("Removed the address.")
}

test "a form for an address opens blank, and one for an instruction on the last choice" {
  tab = open_tab(danas_page)
  begin_address(tab, "3 Quay Street")
  tab.click("Cancel")
  tab.click("Add address")
  expect tab.texts(css("dialog h2")) == ["New forwarding address"]
    and tab.value(address_field) == ""
  tab.click("Cancel")

  instruct(tab, "Forward")
  tab.click("Add instruction")
  expect tab.texts(css("dialog h2")) == ["New instruction"]
  tab.click("Save")
  expect tab.texts(css("#instructions b")) == ["Forward", "Forward"]
}
