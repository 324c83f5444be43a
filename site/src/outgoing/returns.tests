// The list of mail to return, as warnings run out.
import test_tabs { BrowserTab, css, open_tab, wait }
import ../form_fields { email_field, leaving_field }
import ../sample_pages { danas_page }
import ../steps { correct_recipient, edit_details, instruct, later_history, mark_as_sent, told }

with test_tabs

const dana = "Dana Whitfield"

fn with_dana_warned() -> BrowserTab {
  tab = open_tab("/")
  mark_as_sent(tab, dana)
  tab
}

// The numbers on the list, which the Desk's count has to agree with.
fn to_return(tab: BrowserTab) -> Text {
  tab.click("Desk")
  count = tab.texts(css(".totals a"))[4]
  tab.click("Outgoing")
  numbers = tab.texts(css("#returns small")).map(line => Text(line.split(' ').list()[1]))
  expect count == "{numbers.size} to return"
  numbers.join(" ")
}

test "warned mail joins the list on the seventh day, and Return all has one Undo" {
  set_time_limit(2m)
  tab = with_dana_warned()
  wait(6 * 24h)
  expect to_return(tab) == "16"
  wait(24h)
  expect to_return(tab) == "6 7 16"
  warned = "It's overdue, and a final warning was sent on Mar 1, 2027."
  expect tab.texts(css("#returns .reason")) == [warned, warned, "They left more than 90 days ago."]
  tab.click("Return all")
  expect tab.is_visible("Returned 3 items.") and not tab.is_visible("Return all")
  expect to_return(tab) == "" and tab.is_visible("Nothing has to go back.")
  tab.click("Undo")
  expect to_return(tab) == "6 7 16"

  tab.visit(danas_page)
  expect tab.texts(css("#waiting .badge")) == ["Overdue", "Overdue"]
  tab.click("Start a pickup")
  tab.click("Hand over 2 items")
  expect to_return(tab) == "16"
}

test "a hold that reaches the warning's day calls for a fresh warning, and a fresh week" {
  set_time_limit(2m)
  tab = with_dana_warned()
  tab.visit(danas_page)
  instruct(tab, "Hold", first: "2027-03-02", last: "2027-03-10")
  wait(7 * 24h)
  expect to_return(tab) == "16" and told(tab, dana) == []
  wait(3 * 24h)
  expect told(tab, dana) == [
    "No. 6, a parcel from Brass Fittings Direct (may be returned from March 18, 2027)",
    "No. 7, a letter from HMRC (may be returned from March 18, 2027)",
  ]
  mark_as_sent(tab, dana)
  wait(6 * 24h)
  expect to_return(tab) == "16"
  wait(24h)
  expect to_return(tab) == "6 7 16"
}

test "an item whose recipient was corrected doesn't go back on the first one's warning" {
  set_time_limit(2m)
  tab = with_dana_warned()
  correct_recipient(tab, 7, "owen")
  expect told(tab, "Owen Pryce") == [
    "No. 7, a letter from HMRC (may be returned from March 8, 2027)",
    "No. 8, a packet from Spoke & Chain (held until March 3, 2027)",
  ]
  wait(7 * 24h)
  expect to_return(tab) == "6 16"
}

test "mail goes back when the grace ends, as its warning says, whether or not that was sent" {
  set_time_limit(2m)
  tab = open_tab(danas_page)
  edit_details(tab, leaving_field, "2027-02-18")
  expect told(tab, dana) == [
    "No. 6, a parcel from Brass Fittings Direct (may be returned from March 5, 2027)",
    "No. 7, a letter from HMRC (may be returned from March 5, 2027)",
  ]
  if each(true, false) { mark_as_sent(tab, dana) }
  wait(3 * 24h)
  expect to_return(tab) == "16"
  wait(24h)
  expect to_return(tab) == "6 7 16" and told(tab, dana) == []
}

test "Return all leaves what joined the list unseen" {
  set_time_limit(2m)
  (tab, elsewhere) = (open_tab("/outgoing"), open_tab("/", browser: "elsewhere"))
  elsewhere.visit(danas_page)
  edit_details(elsewhere, leaving_field, "2027-01-01")
  tab.store(:unsent, "mailroom", elsewhere.stored(:unsent, "mailroom"), is_heard: false)
  tab.click("Return all")
  expect tab.is_visible("Returned 1 item.") and to_return(tab) == "6 7"
}

test "Return all returns nothing if some of the list has been put on hold unseen" {
  set_time_limit(2m)
  (tab, elsewhere) = (with_dana_warned(), open_tab("/", browser: "elsewhere"))
  wait(7 * 24h)
  expect to_return(tab) == "6 7 16"
  elsewhere.store(:unsent, "mailroom", tab.stored(:unsent, "mailroom"))
  elsewhere.visit(danas_page)
  instruct(elsewhere, "Hold", first: "2027-03-08", last: "2027-03-20")
  tab.store(:unsent, "mailroom", elsewhere.stored(:unsent, "mailroom"), is_heard: false)
  tab.click("Return all")
  expect tab.is_visible("Some of that mail may not be returned yet, so none of it was.")
  expect to_return(tab) == "16"
}

test "the list gives each item's shelf, which for staff is their employer's" {
  tab = with_dana_warned()
  tab.click("Outgoing")
  expect tab.texts(css("#returns .shelf")) == ["From shelf A1"]
  wait(7 * 24h)
  expect to_return(tab) == "6 7 16"
  expect tab.texts(css("#returns .shelf")) == ["From shelf B1", "From shelf B1", "From shelf A1"]
}

test "neither a new email address nor a hold with no last day stops a warning running out" {
  set_time_limit(2m)
  tab = with_dana_warned()
  tab.visit(danas_page)
  edit_details(tab, email_field, "dana@moth.example")
  expect told(tab, dana) == []
  expect later_history(tab, 7)
    == ["Final warning sent to Dana Whitfield at dana.whitfield@example.com on Mar 1, 2027."]

  tab.visit(danas_page)
  instruct(tab, "Hold", first: "2027-03-01")
  wait(6 * 24h)
  expect to_return(tab) == "16"
  wait(24h)
  expect to_return(tab) == "6 7 16"
}
