// Undo and backups free a task's or an event's number, and another can then get it. No form may
// take that one for its own. These start from Evenings in rules/helpers.tests.
import test_tabs { BrowserTab, css }
import ../../rules/helpers
import ../fixture {
  ada, add_event, add_one_off, add_to_master, open_ada_twice, open_with, problems, restore,
  save_elsewhere, saved_text, stamps, titles,
}
import ./forms { Form, open_form }

with test_tabs

const no_task = "That task is no longer there."
const no_event = "That event is no longer there."
const second_event = "/?show=checklists&event=1"

fn heading(tab: BrowserTab) -> List<Text> { tab.texts(css("dialog hgroup > *")) }

fn notes(tab: BrowserTab) -> List<Text> { tab.texts(css(".remark.note")) }

fn back_up(tab: BrowserTab) -> List<u8> {
  fixture.choose(tab, "Download a backup")
  tab.downloads().last()?.body else panic("nothing was downloaded")
}

// The second tab is in another browser, so the first hears only what `save_elsewhere` tells it.
fn open_apart() -> (BrowserTab, BrowserTab) {
  series = copy helpers.two_series().first()
  (open_with(series, ada), open_with(series, ada, browser: "other"))
}

// Leaves Ada with Chairs, and returns a backup that has Banner instead.
fn swap_banner_for_chairs(tab: BrowserTab) -> List<u8> {
  add_one_off(tab, "Banner", 7)
  backup = back_up(tab)
  tab.click("Undo")
  add_one_off(tab, "Chairs", 1)
  backup
}

test "a task's form doesn't save into the task that a restored backup has instead" {
  set_time_limit(120s)
  (tab, other) = open_ada_twice()
  backup = swap_banner_for_chairs(tab)
  tab.click("Change Chairs")
  tab.type("Date", "2027-03-16")
  tab.type("Note", "40 chairs")
  restore(other, backup)
  expect heading(tab) == ["Chairs", "For Ada only"]
  tab.click("Save")
  expect problems(tab) == [no_task]
  expect tab.value("Date") == "2027-03-16" and tab.value("Note") == "40 chairs"
  expect titles(other)[2] == "Banner"
    and stamps(other)[2] == "Thu Mar 11"
    and notes(other).is_empty()
}

test "a task's form doesn't save into the task that comes back when its own tab undoes a restore" {
  set_time_limit(120s)
  (tab, other) = open_ada_twice()
  restore(tab, swap_banner_for_chairs(tab))
  tab.click("Change Banner")
  tab.type("Note", "Blue")
  tab.click("Undo that")
  tab.click("Save")
  expect problems(tab) == [no_task] and titles(other)[2] == "Chairs" and notes(other).is_empty()
}

// Opens Cy's Publicity and skips it, and returns a backup that has Bo instead of Cy.
fn begin_skip_for_cy(tab: BrowserTab) -> List<u8> {
  add_event(tab, "Bo", "2027-04-15")
  backup = back_up(tab)
  tab.click("Undo")
  add_event(tab, "Cy", "2027-08-01")
  tab.visit(second_event)
  tab.click("Change Publicity")
  tab.click("Not needed this time")
  backup
}

test "a skip doesn't go to the event that a restored backup has instead" {
  set_time_limit(120s)
  (tab, other) = open_ada_twice()
  restore(other, begin_skip_for_cy(tab))
  tab.click("Save")
  expect problems(tab) == [no_event] and heading(tab) == ["Publicity", "For Cy only"]
  expect other.texts(css("#card-1 :is(strong, small span)")) == ["Bo", "0 of 2 done"]
}

test "a postponed event and a renamed task are still the same ones" {
  set_time_limit(120s)
  (tab, other) = open_ada_twice()
  _ = begin_skip_for_cy(tab)
  other.visit(second_event)
  other.click("Change event")
  other.type("Date", "2027-08-08")
  other.click("Save")
  fixture.edit_in_master(other, "Publicity")
  other.type("Task", "Press")
  other.click("Save")
  tab.click("Save")
  expect tab.texts(css(".skipped .title")) == ["Press", "Posters"]
    and stamps(tab)[0] == "Sun Jul 25"
}

test "a frozen tab's note doesn't go to a task that was added after its own was undone" {
  set_time_limit(120s)
  (tab, other) = open_apart()
  add_one_off(other, "Chairs", 7)
  save_elsewhere(tab, saved_text(other))
  tab.click("Change Chairs")
  tab.type("Note", "40 chairs")
  other.click("Undo")
  add_one_off(other, "Banner", 7)
  save_elsewhere(tab, saved_text(other), is_heard: false)
  tab.click("Save")
  expect problems(tab) == [no_task] and tab.value("Note") == "40 chairs"
  expect titles(tab)[2] == "Banner" and notes(tab).is_empty()
}

test "a new one-off task doesn't go to an event that was added after its own was undone" {
  set_time_limit(120s)
  (tab, other) = open_ada_twice()
  add_event(other, "Cy", "2027-04-15")
  tab.visit(second_event)
  tab.click("Add a one-off task")
  tab.type("Task", "Taxi")
  other.click("Undo")
  add_event(other, "Di", "2027-08-01")
  tab.click("Save")
  expect heading(tab) == ["New task", "For Cy only"] and problems(tab) == [no_event]
  other.visit(second_event)
  expect other.texts(css("h1")) == ["Di"] and titles(other) == ["Publicity", "Posters"]
}

test "a new master task doesn't hang from one that was added after its parent was undone" {
  set_time_limit(120s)
  (tab, other) = open_ada_twice()
  add_to_master(other, "Room", 3)
  tab.click("Master")
  tab.click("Add a task")
  tab.type("Task", "Chairs")
  tab.type("Hangs from", "Room")
  other.click("Undo")
  add_to_master(other, "Food", 2)
  for button in ["Save", "Save and add another"] {
    tab.click(button)
    expect problems(tab) == [no_task] and tab.value("Task") == "Chairs"
  }

  // Another parent can be chosen, even the one that has Room's number.
  (parent, due) = each(("the event", "Thu Mar 11"), ("Food", "Tue Mar 9"))
  tab.type("Hangs from", parent)
  tab.click("Save")
  tab.click("Checklists")
  expect titles(tab)[2..] == ["Food", "Chairs"] and stamps(tab)[3] == due
}

// What the other tab makes, undoes and makes again. The second is a look-alike: the same in all
// that a user sees.
type Made = event | one_off | master_task

// Each leaves the tab on a checklist that has Chairs. It returns how many changes that took.
fn make(tab: BrowserTab, made: Made) -> Int {
  if made == :master_task {
    add_to_master(tab, "Chairs", 1)
    tab.click("Checklists")
    return 1
  }

  if made == :event {
    add_event(tab, "Cy", "2027-02-25")
    tab.click(css("#card-1 a"))
  }

  add_one_off(tab, "Chairs", 1)
  if made == :event { 2 } else { 1 }
}

// Returns two libraries that differ only in which of the two they have.
fn first_and_look_alike(tab: BrowserTab, made: Made) -> (Text, Text) {
  changes = make(tab, made)
  first = saved_text(tab)
  for _ in 0..changes { tab.click("Undo") }
  _ = make(tab, made)
  (first, saved_text(tab))
}

// Chairs is the form's task, or else the parent that's chosen for `task`.
fn try_each_button(made: Made, form: Form, task: Str = "Chairs") {
  (tab, other) = open_apart()
  (first, look_alike) = first_and_look_alike(other, made)
  save_elsewhere(tab, first)
  if made == :event { tab.click(css("#card-1 a")) }
  open_form(tab, form, task: task)
  if task != "Chairs" { tab.type("Hangs from", "Chairs") }
  tab.type(form.text_field, "Typed")
  shown = heading(tab)
  is_heard = each(true, false)

  // On a checklist, a master task can't be removed or retimed.
  buttons: List<Text> = if made == :master_task and form == :mark { ["Save"] } else { form.buttons }
  for button in buttons {
    save_elsewhere(tab, first)
    save_elsewhere(tab, look_alike, is_heard: is_heard)
    tab.click(button)
    expect saved_text(tab) == look_alike
    expect problems(tab) == [if made == :event { no_event } else { no_task }]
    expect heading(tab) == shown and tab.value(form.text_field) == "Typed"
  }

  // The form works again once its own is back.
  save_elsewhere(tab, first, is_heard: is_heard)
  tab.click("Save")
  expect tab.count(css("dialog[open]")) == 0 and saved_text(tab).contains("Typed")
}

test "no button of any form takes another event for its own, even if the tab was frozen" {
  set_time_limit(120s)
  try_each_button(:event, each(Form.mark, Form.one_off, Form.new_one_off, Form.event))
}

test "no button of any form takes another one-off task for its task or its parent" {
  set_time_limit(120s)
  try_each_button(:one_off, each(Form.mark, Form.one_off, Form.new_one_off))
}

test "no button of any form takes another master task for its task or its parent" {
  set_time_limit(300s)
  (form, task) = each(
    (Form.mark, "Chairs"),
    (Form.new_one_off, "Chairs"),
    (Form.master_task, "Chairs"),
    (Form.new_subtask, "Chairs"),
    (Form.master_task, "Posters"),
  )
  try_each_button(:master_task, form, task: task)
}

test "a frozen tab's tick, Put away or drag doesn't land on a look-alike" {
  set_time_limit(300s)
  (made, control) = each(
    (Made.one_off, "Chairs"),
    (Made.event, "Publicity"),
    (Made.event, "Put away"),
    (Made.master_task, "drag it"),
    (Made.master_task, "drop on it"),
  )
  (tab, other) = open_apart()
  (first, look_alike) = first_and_look_alike(other, made)
  save_elsewhere(tab, first)
  if made == :event { tab.click(css("#card-1 a")) }
  if made == :master_task { tab.click("Master") }
  save_elsewhere(tab, look_alike, is_heard: false)
  (chairs, posters) = (css(".title", text: "Chairs"), css(".title", text: "Posters"))
  match control {
    "drag it" => tab.drag(chairs, posters)
    "drop on it" => tab.drag(posters, chairs)
    else => tab.click(control)
  }

  expect tab.count(css(".task input:checked")) == 0
  expect saved_text(tab) == look_alike
    and tab.is_visible(if made == :event { no_event } else { no_task })
}

test "a form keeps the last heading that it had, and works again after Redo" {
  set_time_limit(120s)
  (tab, other) = open_ada_twice()
  add_event(other, "Cy", "2027-04-15")
  other.click(css("#card-1 a"))
  tab.click(css("#card-1 a"))
  tab.click("Add a one-off task")
  tab.type("Task", "Taxi")
  other.click("Change event")
  other.type("Name", "Cyrus")
  other.click("Save")
  other.click("Change event")
  other.click("Delete")
  expect heading(tab) == ["New task", "For Cyrus only"] and tab.count(css(".preview")) == 0
  for _ in 0..3 { other.click("Undo") }
  tab.click("Save")
  expect problems(tab) == [no_event]
  other.click("Redo")
  expect tab.texts(css(".preview li")) == ["Cy Thu Apr 8"]
  tab.click("Save")
  expect titles(tab) == ["Publicity", "Posters", "Taxi"]
}

test "a parent that has gone is still shown as chosen, until it's back" {
  (tab, other) = open_ada_twice()
  add_one_off(other, "Room", 1)
  tab.click("Add a one-off task")
  tab.type("Hangs from", "Room")
  chosen = css("[aria-label='Hangs from'] option:checked")
  other.click("Undo")
  expect tab.texts(chosen) == ["Room (unavailable)"]
  other.click("Redo")
  expect tab.texts(chosen) == ["Room"]
}

test "Remove takes a task that another tab has renamed or unticked" {
  (tab, other) = open_ada_twice()
  add_one_off(other, "Banner", 7)
  other.click("Banner")
  tab.click("Change Banner")
  other.click("Banner")
  other.click("Change Banner")
  other.click("Name and timing…")
  other.type("Task", "Flag")
  other.click("Save")
  tab.click("Remove")
  expect tab.is_visible("Removed “Flag”.") and titles(tab) == ["Publicity", "Posters"]
}

// The last version without origins wrote this, both as its save and as its backup.
const before_origins =
  `{"closed":{"weekdays":[],"closures":[],"yearly":[]},"series":{"s":{"id":"s",`
    + `"name":"Evenings","is_example":false,"calendar_id":"c",`
    + `"closed":{"weekdays":[],"closures":[],"yearly":[]},"outline":{"tasks":[`
    + `{"id":0,"title":"Publicity","lead":14,"depth":0,"scope":"master"},`
    + `{"id":1,"title":"Posters","lead":2,"depth":1,"scope":"master"}]},`
    + `"events":[[0,{"id":0,"day":20895,"name":"Ada","is_put_away":false,`
    + `"marks":[[1,{"ticked_for":20879,"is_skipped":false,"note":"Red"}]],"added_after":[]}]],`
    + `"next_event_id":1}}}`

test "older data keeps its marks and calendar ids, and a form knows it by its names and dates" {
  set_time_limit(120s)
  (tab, other) = open_ada_twice()
  restore(other, before_origins.bytes)
  tab.visit(ada)
  expect tab.is_checked("Posters") and notes(tab) == ["Red"]
  fixture.choose(tab, "Export to a calendar")
  expect tab.downloads()[0].text().contains("UID:countdown-0-0@c\r\n")

  tab.click("Change Publicity")
  tab.type("Note", "Radio")
  for (was, now, problem) in [
    ("Publicity", "Room", no_task),
    ("Ada", "Bo", no_event),
    ("20895", "20896", no_event),
  ] {
    save_elsewhere(tab, before_origins.replace(was, now))
    tab.click("Save")
    expect problems(tab) == [problem]
  }

  save_elsewhere(tab, before_origins)
  tab.click("Save")
  expect notes(tab) == ["Radio", "Red"]
}
