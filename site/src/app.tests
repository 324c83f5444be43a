import test_tabs { css, open_tab, wait }
import ./form_fields { label_field }
import ./sample_pages { rosas_page, sams_page }
import ./steps { call, log_item, picked_for }

with test_tabs

test "the example in README.md runs as it's shown, whatever the day" {
  wait(each(0, 5, 365) * 24h)
  tab = open_tab("/")
  expect picked_for(tab, "Peggy Doyle") == "Margaret Doyle" and tab.is_visible("One clear match.")
  tab.press("enter")
  expect tab.is_visible("No. 22 is on shelf A2, for Margaret Doyle.")
  call(tab, "Margaret Doyle")
  expect tab.texts(css("legend"))
    == ["Their own mail · Shelf A2", "As staff of Northlight Films · Shelf A2"]
  expect tab.texts(css("fieldset small")).map(line => Text(line[..6]))
    == ["No. 21", "No. 22", "No. 11"]
  tab.click("Hand over 3 items")
  expect tab.is_visible("Handed 3 items to Margaret Doyle.")

  tab.type(label_field, "Alex Chen")
  expect tab.is_visible("2 names fit equally, so the choice is yours.")
  tab.press("enter")
  expect tab.is_visible("No. 23 is in the unsorted tray.")
}

test "an unknown address leads back to the desk" {
  tab = open_tab("/attic")
  tab.click("Back to the desk")
  expect tab.texts(css("h1")) == ["Front desk"]
}

test "every screen fits a phone, even with a very long label" {
  set_time_limit(2m)
  tab = open_tab("/")
  tab.resize(360, 740)
  log_item(tab, "W".repeat(120))
  for address in ["/", "/shelves", "/messages", "/outgoing", "/members", rosas_page, "/settings"] {
    tab.visit(address)
    expect not tab.overflows_horizontally(css("html"))
  }
}

test "the bar has room for Pickup at every width" {
  set_time_limit(2m)
  tab = open_tab("/messages")
  for width in [360, 640, 768, 769, 800, 959, 960] {
    tab.resize(width, 740)
    button = tab.bounding_box("Pickup")
    expect button.x + button.width <= F64(width)
  }
}

test "random use never breaks the page" {
  set_time_limit(3m)
  tab = open_tab(each("/", "/shelves", "/messages", "/outgoing", sams_page, "/settings"))
  tab.run_random_steps(60)
}
