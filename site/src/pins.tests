// Undo frees the id of whatever it takes back, and the next person or item gets it.
import test_tabs { BrowserTab, css, open_tab }
import ./form_fields { alias_field, employer_field, label_field }
import ./sample_pages { newcomers_page, owens_page, sams_page }
import ./steps { add_member, begin_collector, choose, log_item, press_if_offered }

with test_tabs

test "an item's dialog doesn't return the next item to get its number" {
  (form, other) = (open_tab("/"), open_tab("/"))
  log_item(other, "Canal Bikes")
  form.click(css("#today b", text: "Canal Bikes"))
  other.click("Undo")
  log_item(other, "DataHawk")
  press_if_offered(form, "Return as refused")
  expect other.texts(css("#today .badge"))[0] == "Held"
  expect form.is_visible("This item is no longer in the register.")
}

type Newcomer = person | company | item | stray

// Each way in which a form can hold on to someone or something that has only just been added.
table Hold | newcomer: Newcomer | screen: Str    | button: Str {
  profile  | :person            | newcomers_page | "Add name"
  pickup   | :person            | newcomers_page | "Hand over 1 item"
  named    | :person            | sams_page      | "Save"
  chosen   | :person            | "/"            | "Log it"
  assigned | :person            | "/"            | "Save"
  employer | :company           | sams_page      | "Save"
  record   | :item              | "/"            | "Return as refused"
  unsorted | :stray             | "/"            | "Return to sender"
  ticked   | :item              | owens_page     | "Hand over 2 items"
}

fn add(tab: BrowserTab, newcomer: Newcomer, name: Str) {
  match newcomer {
    :person => add_member(tab, name, standing: "A member in their own right")
    :company => add_member(tab, name)
    :item => log_item(tab, "Canal Bikes")
    :stray => log_item(tab, "The Occupier")
  }
}

fn take_hold(tab: BrowserTab, hold: Hold) {
  match hold {
    :profile => tab.type(alias_field, "Cole & Co")
    :pickup | :ticked => tab.click("Start a pickup")
    :named => begin_collector(tab, "Nina")
    :chosen => {
      tab.type(label_field, "The Occupier")
      choose(tab, "Nina")
    }
    :assigned => {
      tab.click(css("#unsorted b", text: "Northlight"))
      choose(tab, "Nina")
    }
    :employer => {
      tab.click("Edit")
      tab.type(employer_field, "Nina Cole")
    }
    :record => tab.click(css("#today b", text: "Canal Bikes"))
    :unsorted => tab.click(css("#today b", text: "The Occupier"))
  }
}

test "whatever a form held that was then undone, it saves nothing about its successor" {
  set_time_limit(2m)
  (hold, is_heard) = (each(Hold.all), each(true, false))
  (tab, other) = (open_tab("/"), open_tab("/", browser: "elsewhere"))
  add(other, hold.newcomer, "Nina Cole")
  tab.store(:unsent, "mailroom", other.stored(:unsent, "mailroom"))
  tab.visit(hold.screen)
  take_hold(tab, hold)

  other.click("Undo")
  add(other, hold.newcomer, "Hana Sato")
  if hold == :pickup {
    other.click("Desk")
    log_item(other, "Hana Sato")
  }

  after = other.stored(:unsent, "mailroom") else panic("nothing was saved")
  tab.store(:unsent, "mailroom", after, is_heard: is_heard)
  for _ in 0..2 { press_if_offered(tab, hold.button) }

  // The label is still logged, but for nobody.
  if hold == :chosen {
    expect tab.is_visible("No. 22 is in the unsorted tray.")
  } else {
    expect tab.stored(:unsent, "mailroom") == after
  }

  if hold == :pickup { expect not tab.texts(css(".collector b")).has("Hana Sato") }
}

test "a form for someone new still saves when a later change is undone" {
  (form, other) = (open_tab(newcomers_page), open_tab("/"))
  add(other, :person, "Nina Cole")
  take_hold(form, :profile)
  add(other, :person, "Hana Sato")
  other.click("Undo")
  form.click("Add name")
  expect form.texts(css("h1, #names b")) == ["Nina Cole", "Cole & Co"]
}

test "Undo is still offered once another tab has undone its own change" {
  (first, second) = (open_tab("/"), open_tab("/"))
  log_item(first, "Canal Bikes")
  log_item(second, "DataHawk")
  second.click("Undo")
  first.click("Undo")
  expect first.texts(css("#today b"))[0] == "Peggy Doyle"
}
