import test_tabs { css, open_tab }
import ./form_fields { label_field, pickup_search }

with test_tabs

test "letters are shortcuts, except in a field" {
  tab = open_tab("/settings")
  tab.press("p")
  expect tab.is_focused(pickup_search)
  tab.click("Cancel")
  tab.press("n")
  tab.press("p")
  expect tab.is_focused(label_field)
}

test "the palette opens from the label's field, and finds a person" {
  tab = open_tab("/")
  tab.press("control+k")
  tab.type(css("dialog input"), "rosa")
  tab.press("enter")
  expect tab.texts(css("h1")) == ["Rosa Lindqvist"]
}
