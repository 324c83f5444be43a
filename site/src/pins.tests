// Undo frees the id of whatever it takes back, and the next person or item gets it.
import test_tabs { css, open_tab }
import ./steps { log_item, press_if_offered }

with test_tabs

test "an item's dialog doesn't return the next item to get its number" {
  (form, other) = (open_tab("/"), open_tab("/"))
  log_item(other, "Canal Bikes")
  form.click(css("#today b", text: "Canal Bikes"))
  other.click("Undo")
  log_item(other, "DataHawk")
  press_if_offered(form, "Return to sender")
  expect other.texts(css("#today .badge"))[0] == "Held"
  expect form.is_visible("This item is no longer in the register.")
}
