import json
import test_tabs { css, open_tab, wait }
import ../form_fields { shelf_field }
import ../rules/contacts { Contact, Membership }
import ../rules/fixtures { register_of }
import ../sample_pages { owens_page }
import ../saving/saved { Saved }
import ../steps { edit_details, mark_as_sent }

with test_tabs

test "each pigeonhole shows its own mail, and flags what's overdue" {
  tab = open_tab("/shelves")
  expect tab.texts(css(".plate b")).join(" ") == "A1 A2 A3 A4 B1 B2 B3 B4"
  expect tab.texts(css(".plate small")).join(", ")
    == "4 items, 2 items, 2 items, 3 items, 2 items, 2 items, 1 item, 0 items"
  expect tab.texts(css(".flag, .pigeonhole:has(.flag) b")) == ["1 overdue", "A1", "2 overdue", "B1"]
  expect tab.count(css(".piece")) == 16 and tab.count(css(".piece.parcel")) == 3
  colors = [".overdue", ".due_soon", ".held", ".to_forward", ".to_return"]
  expect colors.map(color => tab.count(css(".piece{color}"))) == [3, 1, 7, 4, 1]
  expect tab.count(css("tbody tr")) == 18
}

test "a click on a pigeonhole lists what's in it, even if that's nothing" {
  tab = open_tab("/shelves")
  tab.click(css(".plate b", text: "B1"))
  expect tab.texts(css("tbody b")) == ["Moth and Lamp", "Ms D Whitfield"]
  expect tab.texts(css("tbody td"))[1..6]
    == ["Dana Whitfield", "B1", "Feb 3, 2027", "Feb 17, 2027 · 12 days over", "Overdue"]
  tab.click(css(".plate b", text: "B1"))
  tab.click(css(".plate b", text: "B4"))
  expect tab.count(css("tbody b")) == 0
}

test "an overdue item that's returned moves into the history" {
  tab = open_tab("/")
  mark_as_sent(tab, "Dana Whitfield")
  wait(7 * 24h)
  tab.visit("/shelves?search=moth")
  expect tab.texts(css("tbody .badge")) == ["Overdue"]
  tab.click(css("tbody button"))
  tab.click("Return to sender")
  expect tab.count(css("tbody b")) == 0
  tab.click("Include mail that has left")
  expect tab.texts(css("tbody b, tbody .badge")) == ["Moth and Lamp", "Returned"]
  tab.click(css("tbody button"))
  expect tab.texts(css(".history li")) == [
    "Received on Feb 3, 2027.",
    "Matched automatically to Dana Whitfield.",
    "Final warning sent to Dana Whitfield at dana.whitfield@example.com on Mar 1, 2027.",
    "Returned to its sender on Mar 8, 2027.",
  ]
}

test "a forwarded item's record names its bundle and where it went" {
  tab = open_tab("/shelves?filter=history:yes&search=companies")
  tab.click(css("tbody button"))
  expect tab.is_visible(
    "Sent in bundle 1 on Feb 22, 2027, to 4 Exchange Square, Manchester M3 1BD."
  )
}

test "with 55 shelves the search is in view, and the last shelf can still be chosen" {
  set_time_limit(2m)
  members = List.filled_by(55, at => Contact {
    name: "Member {at + 1}",
    role: :individual(Membership { plan: :resident, shelf: "A{at + 1}" }),
  })

  tab = open_tab("/shelves")
  tab.store(:unsent, "mailroom", json.encode(Saved { register: register_of(members) }))
  expect tab.count(css(".pigeonhole")) == 55

  // A narrow window has the screens' bar along its bottom.
  for (width, height, bar) in [(1280, 800, 0), (1366, 640, 0), (768, 1024, 56), (360, 640, 56)] {
    tab.resize(width, height)
    search = tab.bounding_box("Search")
    expect search.y + search.height <= F64(height - bar)
  }

  tab.click(css(".plate b", text: "A55"))
  expect tab.texts(css(".pigeonhole[aria-pressed=true] b")) == ["A55"]
}

test "a new shelf is trimmed and put in capitals, and takes the old one's mail and its place" {
  tab = open_tab(owens_page)
  edit_details(tab, shelf_field, " c9 ")
  tab.click("Shelves")
  expect tab.texts(css(".plate b")).join(" ") == "A1 A2 A3 A4 B1 B2 B4 C9"
  expect tab.texts(css(".plate > *"))[21..] == ["C9", "Owen Pryce", "1 item"]
}
