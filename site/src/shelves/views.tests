import test_tabs { BrowserTab, css, open_tab }
import ../form_fields { view_name_field }
import ../steps { begin_view }

with test_tabs

fn views(tab: BrowserTab) -> List<Text> { tab.texts(css(".view [aria-pressed]")) }

test "the desk's overdue count leads to the overdue shelves" {
  tab = open_tab("/")
  expect tab.texts(css(".totals a"))
    == ["18 waiting", "3 overdue", "10 messages", "4 to forward", "1 to return"]
  tab.click(css(".totals .danger"))
  expect views(tab) == ["All waiting 18", "Overdue shelves 3", "Due soon 1", "Parcels 3"]
  expect tab.texts(css(".view [aria-pressed=true]")) == ["Overdue shelves 3"]
  expect tab.texts(css(".pigeonhole:not(.dimmed) b")) == ["A1", "B1"]
  expect tab.texts(css("tbody b")) == ["Greenhouse Design", "Moth and Lamp", "Ms D Whitfield"]
}

test "a view of one's own is kept until it's deleted" {
  tab = open_tab("/shelves?search=bank")
  tab.click("Include mail that has left")
  begin_view(tab, "parcels")
  expect tab.is_visible("Another view has that name.") and tab.is_disabled("Save")
  tab.type(view_name_field, "Bank")
  tab.click("Save")
  tab.visit("/shelves")
  tab.reload()
  expect views(tab)[4..] == ["Bank 2"]
  tab.click("Bank 2")
  expect tab.texts(css("tbody b")) == ["Northlight Capital LLP", "Kestrel Analytics"]
  tab.click("Delete Bank")
  expect views(tab).size == 4
}

test "a double click deletes only one view" {
  tab = open_tab("/shelves")
  for name in ["Row 1", "Row 2"] {
    begin_view(tab, name)
    tab.click("Save")
  }

  // At this width, the next view's button slides under the pointer.
  tab.resize(800, 800)
  tab.double_click("Delete Row 1")
  expect views(tab)[4..] == ["Row 2 18"]
}
