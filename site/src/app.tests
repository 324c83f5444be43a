import test_tabs { css, open_tab }
import ./sample_pages { rosas_page, sams_page }
import ./steps { log_item }

with test_tabs

test "an unknown address leads back to the desk" {
  tab = open_tab("/attic")
  tab.click("Back to the desk")
  expect tab.texts(css("h1")) == ["Front desk"]
}

test "every screen fits a phone, even with a very long label" {
  set_time_limit(2m)
  tab = open_tab("/")
  tab.resize(360, 740)
  log_item(tab, "W".repeat(120))
  for address in ["/", "/shelves", "/messages", "/outgoing", "/members", rosas_page, "/settings"] {
    tab.visit(address)
    expect not tab.overflows_horizontally(css("html"))
  }
}

test "the bar has room for Pickup at every width" {
  set_time_limit(2m)
  tab = open_tab("/messages")
  for width in [360, 640, 768, 769, 800, 959, 960] {
    tab.resize(width, 740)
    button = tab.bounding_box("Pickup")
    expect button.x + button.width <= F64(width)
  }
}

test "random use never breaks the page" {
  set_time_limit(3m)
  tab = open_tab(each("/", "/shelves", "/messages", "/outgoing", sams_page, "/settings"))
  tab.run_random_steps(60)
}
