// The day that mail is held until, wherever it's shown.
import test_tabs { BrowserTab, css, open_tab, wait }
import ./form_fields { label_field, leaving_field }
import ./sample_pages { alexandras_page, amaras_page, kestrels_page }
import ./steps { edit_details, instruct, open_item, told, verdict }

with test_tabs

// Logs a letter, and returns what the Desk said of it.
fn log_with_verdict(tab: BrowserTab, label: Str) -> Text {
  tab.click("Desk")
  tab.type(label_field, label)
  said = verdict(tab)
  tab.click("Log it")
  said
}

test "a company's hold promises its staff no more than their last day, or the plan's limit" {
  set_time_limit(3m)
  (last_day, day, days_held) = each(("2027-04-20", 20, 50), ("2027-03-10", 15, 45))
  tab = open_tab(kestrels_page)
  instruct(tab, "Hold", first: "2027-03-01", last: "2027-06-30")
  tab.visit(alexandras_page)
  edit_details(tab, leaving_field, last_day)
  expect log_with_verdict(tab, "Alexandra Chen") == "Shelf A4 · Hold until Apr {day}, 2027"
  expect log_with_verdict(tab, "Kestrel Analytics") == "Shelf A4 · Hold until Jun 30, 2027"
  expect told(tab, "Alexandra Chen") == ["No. 22, a letter (held until April {day}, 2027)"]
  open_item(tab, 22)
  expect verdict(tab) == "Shelf A4 · Hold until Apr {day}, 2027"
  expect tab.count(css("tbody tr", showing: "No. 22 ·"), showing: "Apr {day}, 2027") == 1

  wait(days_held * 24h)
  expect tab.texts(css(".verdict .stamp")) == ["Hold"]
  wait(24h)
  expect tab.texts(css(".verdict .stamp")) == ["Overdue"]
  expect verdict(tab) == "Shelf A4 · Its hold ended on Apr {day}, 2027"
}

test "mail is held until the day before an instruction to return it begins" {
  set_time_limit(2m)
  tab = open_tab(amaras_page)
  instruct(tab, "Return to sender", first: "2027-03-05")
  expect log_with_verdict(tab, "Amara Diallo") == "Shelf B4 · Hold until Mar 4, 2027"
  expect told(tab, "Amara Diallo") == ["No. 22, a letter (held until March 4, 2027)"]
  open_item(tab, 22)
  expect tab.texts(css("#wait"))[0].starts_with(
    "It's waiting to be collected until Mar 4, 2027, and then there's an instruction to return it."
  )

  tab.visit("/outgoing")
  wait(3 * 24h)
  expect tab.count(css("#returns small"), showing: "No. 22") == 0
  wait(24h)
  expect tab.count(css("#returns small"), showing: "No. 22") == 1
}

test "an instruction to return that begins after the plan's limit changes nothing" {
  set_time_limit(2m)
  tab = open_tab(amaras_page)
  instruct(tab, "Return to sender", first: "2027-04-10")
  expect log_with_verdict(tab, "Amara Diallo") == "Shelf B4 · Hold until Mar 31, 2027"
  expect told(tab, "Amara Diallo") == ["No. 22, a letter (held until March 31, 2027)"]
}

test "a hold that overrides a return keeps mail to its last day, and it's due soon before that" {
  set_time_limit(2m)
  tab = open_tab(amaras_page)
  instruct(tab, "Return to sender", first: "2027-03-01")
  instruct(tab, "Hold", first: "2027-03-01", last: "2027-03-10")
  expect tab.texts(css("#instructions b, #instructions .badge"))
    == ["Return to sender", "Overridden", "Hold", "In force"]
  expect log_with_verdict(tab, "Amara Diallo") == "Shelf B4 · Hold until Mar 10, 2027"
  expect told(tab, "Amara Diallo") == ["No. 22, a letter (held until March 10, 2027)"]

  tab.visit(amaras_page)
  wait(5 * 24h)
  for badge in ["Held", "Due soon", "Due soon", "Due soon", "Due soon", "To return"] {
    expect tab.texts(css("#waiting .badge")) == [badge]
    wait(24h)
  }
}
