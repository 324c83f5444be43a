// Forms that are left open while another tab changes the register.
import test_tabs { BrowserTab, css, open_tab }
import ./form_fields { alias_field, house_address_field, label_field, name_field, shelf_field }
import ./sample_pages { fernwoods_page, sams_page }
import ./steps {
  begin_adding, begin_address, begin_view, begin_visitor, choose_backup, download_backup, erase,
  log_item, press_if_offered, restore_backup,
}

with test_tabs

test "a collector for one person isn't saved to whoever a restore puts in their place" {
  (form, other) = (open_tab(sams_page), open_tab("/settings"))
  begin_visitor(form, "Nina Cole")
  restore_backup(other, download_backup(other).replace("Samuel Okafor", "Hana Sato"))
  press_if_offered(form, "Save")
  expect form.texts(css("h1, #collectors b")) == ["Hana Sato", "Priya Nair"]
  expect not download_backup(other).contains("Nina Cole")
}

test "an address is still saved after another tab logs an item" {
  (form, other) = (open_tab(sams_page), open_tab("/"))
  begin_address(form, "3 Quay Street")
  log_item(other, "Canal Bikes")
  form.click("Save")
  expect form.texts(css("h1, #addresses b")) == ["Samuel Okafor", "3 Quay Street"]
}

// Every form and dialog that saves, with its screen and the button that saves it.
table Form      | screen: Str    | button: Str {
  details       | sams_page      | "Save"
  alias         | sams_page      | "Add name"
  instruction   | sams_page      | "Save"
  address       | sams_page      | "Save"
  collector     | sams_page      | "Save"
  pickup        | sams_page      | "Hand over 2 items"
  staff         | fernwoods_page | "Save"
  member        | "/members"     | "Save"
  label         | "/"            | "Log it"
  correction    | "/"            | "Save"
  send_back     | "/"            | "Return to sender"
  refusal       | "/"            | "Return as refused"
  saved_view    | "/shelves"     | "Save"
  house_address | "/settings"    | "Save"
  restore       | "/settings"    | "Restore"
  erase         | "/settings"    | "Erase everything"
}

fn fill_in(tab: BrowserTab, form: Form) {
  match form {
    :details | :staff => {
      tab.click(if form == :details { "Edit" } else { "Add staff" })
      tab.type(name_field, "Nina Cole")
    }
    :alias => tab.type(alias_field, "Nina Cole")
    :instruction => tab.click("Add instruction")
    :address => begin_address(tab, "3 Quay Street")
    :collector => begin_visitor(tab, "Nina Cole")
    :pickup => tab.click("Start a pickup")
    :member => {
      begin_adding(tab, "Cole Ltd")
      tab.type(shelf_field, "C1")
    }
    :label => tab.type(label_field, "Sam")
    :correction | :send_back => {
      tab.click(css("#unsorted b", text: "Northlight"))
      tab.click(css(".candidate b", text: "Northlight Films"))
    }
    :refusal => tab.click(css("#today b", text: "Peggy Doyle"))
    :saved_view => begin_view(tab, "Mine")
    :house_address => tab.type(house_address_field, "5 Dock Road")
    :restore => choose_backup(tab, download_backup(tab))
    :erase => tab.click("Erase the register")
  }
}

type Change = restore | erase | undo_restore | log | undo_log

// What's saved before and after the change. The backup is of the register as it is, so that every
// id still refers to something.
fn saved_around(change: Change) -> (Text?, Text?) {
  tab = open_tab("/", browser: "elsewhere")
  log_item(tab, "DataHawk")
  var before = tab.stored(:unsent, "mailroom")
  if change is :restore | :erase | :undo_restore { tab.click("Settings") }
  match change {
    :restore | :undo_restore => restore_backup(tab, download_backup(tab))
    :erase => erase(tab)
    :log | :undo_log => log_item(tab, "Canal Bikes")
  }

  if change is :undo_restore | :undo_log {
    before = tab.stored(:unsent, "mailroom")
    tab.click("Undo")
  }

  (before, tab.stored(:unsent, "mailroom"))
}

// Opens each form, has another tab make the change, and then presses the form's button twice.
fn forms_that_save_after(change: Change, is_heard: Bool) -> List<Form> {
  (before, after) = saved_around(change)
  tab = open_tab("/")
  Form.all.filter(form => {
    tab.store(:unsent, "mailroom", before)
    tab.visit(form.screen)
    fill_in(tab, form)
    tab.store(:unsent, "mailroom", after, is_heard: is_heard)
    for _ in 0..2 { press_if_offered(tab, form.button) }
    tab.stored(:unsent, "mailroom") != after
  })
}

test "no form saves once the register has been replaced, even in a tab that hadn't heard" {
  set_time_limit(3m)
  change = each(Change.restore, :erase, :undo_restore)
  expect forms_that_save_after(change, each(true, false)) == []
}

test "every form still saves after any other change" {
  set_time_limit(3m)
  (change, is_heard) = each((Change.log, true), (Change.log, false), (Change.undo_log, true))
  expect forms_that_save_after(change, is_heard) == Form.all
}

test "a tab that hadn't heard of a restore says why it saved nothing, and can then go on" {
  tab = open_tab(sams_page)
  fill_in(tab, :address)
  tab.store(:unsent, "mailroom", saved_around(:restore).1, is_heard: false)
  tab.click("Save")
  expect tab.is_visible("The register was replaced in another tab, so nothing was saved.")
  fill_in(tab, :address)
  tab.click("Save")
  expect tab.texts(css("#addresses b")) == ["3 Quay Street"]
}

test "a register from before editions opens, and its forms don't save to a sample in its place" {
  form = open_tab("/settings")
  form.store(:unsent, "mailroom", download_backup(form).replace("Samuel Okafor", "Hana Sato"))
  form.visit(sams_page)
  expect form.texts(css("h1, .alert")) == ["Hana Sato"]
  fill_in(form, :address)
  form.store(:unsent, "mailroom", "not a register")
  other = open_tab("/")
  log_item(other, "Canal Bikes")
  press_if_offered(form, "Save")
  expect form.texts(css("h1, #addresses b")) == ["Samuel Okafor"]
}
