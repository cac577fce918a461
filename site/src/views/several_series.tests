// These start from the two series in rules/helpers.tests.
import test_tabs { BrowserTab, css, open_tab, wait }
import ./fixture { add_event, choose, dates, open_series, open_two_series, stamps, titles, week }

with test_tabs

const ada = "/?show=checklists&series=evenings&event=0"
const bears = "/?show=checklists&series=story-time&event=0"

fn heading(tab: BrowserTab) -> List<Text> {
  tab.texts(css(".sheet > header :is(.series-name, h1)"))
}

test "Checklists, Master and Dates show the open series" {
  tab = open_two_series(ada)
  open_series(tab, "Story time")
  expect heading(tab) == ["Story time", "Bears"] and stamps(tab) == ["Thu Mar 4"]
  tab.click("Dates")
  expect tab.texts(css(".events a")) == ["Bears"] and tab.texts(css(".day:has(i)")) == ["4"]
  tab.click("Master")
  expect tab.texts(css(".outline .title")) == ["Posters"]
  open_series(tab, "Evenings")
  expect tab.texts(css(".outline .title")) == ["Publicity", "Posters"] and tab.is_disabled("Undo")
}

test "each tab has its own open series, which outlasts a reload" {
  (tab, other) = (open_two_series(dates), open_tab(dates))
  open_series(tab, "Story time")
  for each in [tab, other] { each.reload() }
  expect tab.title() == "Dates · Story time" and other.title() == "Dates · Evenings"
}

test "a link to a checklist opens its series, and so does going Back to one" {
  tab = open_two_series(bears)
  tab.click("Dates")
  expect tab.title() == "Dates · Story time"
  open_series(tab, "Evenings")
  tab.back()
  expect heading(tab) == ["Story time", "Bears"]
}

test "a link to a series that has gone says so" {
  tab = open_two_series("/?show=checklists&series=films&event=0")
  expect tab.is_visible("That series is no longer there.") and tab.address() == ada
}

test "closing a day moves the deadlines of every series, but not a tick or an event" {
  tab = open_two_series(bears)
  is_ticked = each(false, true)
  if is_ticked { tab.click("Posters") }
  tab.click("Dates")
  tab.click("Closed every Thursday")
  tab.click("Checklists")
  expect stamps(tab) == [if is_ticked { "Thu Mar 4" } else { "Wed Mar 3" }]
  open_series(tab, "Evenings")
  expect stamps(tab) == ["Wed Mar 3", "Mon Mar 1"]
  expect tab.is_visible("Thursday, March 18, 2027 · In 17 days")
}

test "a series can't be renamed to another's name" {
  tab = open_two_series(ada)
  choose(tab, "Rename the series…")
  tab.type("Name", " story TIME ")
  tab.click("Save")
  expect tab.is_visible("There's already a series called “Story time”.") and tab.is_disabled("Undo")
}

test "two tabs that are opened on a first visit have the same example" {
  (tab, other) = (open_tab(week), open_tab(week))
  tab.click("Change Order signing copies, for Mara Okafor")
  tab.type("Note", "Ten")
  other.click("Hide this note")
  tab.click("Save")
  expect other.is_visible("Ten") and tab.count(css(".lost")) == 0
}

test "a series is deleted once its name and events are confirmed, unless it's the only one" {
  tab = open_two_series(ada)
  choose(tab, "Delete the series…")
  expect tab.texts(css("dialog hgroup > *")) == ["Delete “Evenings”?", "It has 1 event"]
  tab.click("Delete")
  expect tab.is_visible("Deleted “Evenings”.") and heading(tab) == ["Bears"]
  expect tab.count(css(".toast, .lost")) == 1
  tab.click("More")
  expect tab.is_disabled("Delete the series…")
}

test "a tab whose series is deleted says so, and stays on the first that's left" {
  (tab, other) = (open_two_series(bears), open_tab(bears))
  if each(false, true) { tab.click("Dates") }
  fixture.delete_series(other)
  wait(1m)
  expect tab.is_visible("“Story time” is no longer there, so this tab has opened “Evenings”.")
  other.click("Undo")
  expect tab.texts(css(".series-name")) == ["Evenings"] and tab.count(css(".lost")) == 0
}

test "two tabs can't delete both series, or one that's no longer as it was confirmed" {
  (tab, other) = (open_two_series(ada), open_tab(ada))
  choose(tab, "Delete the series…")
  is_last = each(false, true)
  if is_last {
    open_series(other, "Story time")
    fixture.delete_series(other)
  } else {
    other.click("Add events")
    other.click("Add")
  }

  tab.click("Delete")
  expect tab.has_text(css("dialog .alert"), if is_last { "only series" } else { "another tab" })
  expect fixture.saved_library(tab).series.has("evenings")
}

test "a form for something new keeps its text when its series goes, and saves nowhere else" {
  (button, field, submit) =
    each(("Add events", "Name", "Add"), ("Add a one-off task", "Task", "Save"))
  (tab, other) = (open_two_series(bears), open_tab(bears))
  tab.click(button)
  tab.type(field, "Owls")
  fixture.delete_series(other)
  saved = fixture.saved_library(tab)
  tab.click(submit)
  expect tab.texts(css("dialog .alert")) == ["That series is no longer there."]
  expect tab.value(field) == "Owls" and fixture.saved_library(tab) == saved

  other.click("Undo")
  tab.click(submit)
  expect fixture.saved_library(tab).first() == saved.first()
  open_series(other, "Story time")
  expect other.is_visible("Owls")
}

fn start(tab: BrowserTab, name: Str) {
  choose(tab, "Start a new series…")
  tab.type("Name", name)
  tab.click("Start")
}

test "a new series needs a name of its own, and its copy of the master is independent" {
  set_time_limit(120s)
  tab = open_two_series(ada)
  tab.click("Posters")
  fixture.remove_from_master(tab, "Posters")
  tab.click("Checklists")
  tab.click("Add a one-off task")
  tab.type("Task", "Banner")
  tab.click("Save")
  start(tab, " story TIME ")
  expect tab.is_visible("There's already a series called “Story time”.")

  tab.type("Name", "Book club")
  tab.click("Copy the master of “Evenings”")
  tab.click("Start")
  add_event(tab, "Cy", "2027-03-25")
  tab.click("Checklists")
  expect heading(tab) == ["Book club", "Cy"] and stamps(tab) == ["Thu Mar 11"]
  expect tab.texts(css(".task.open .title")) == ["Publicity"]

  fixture.edit_in_master(tab, "Publicity")
  tab.type("Days", "7")
  tab.click("Save")
  tab.click("Checklists")
  expect stamps(tab) == ["Thu Mar 18"]
  open_series(tab, "Evenings")
  expect titles(tab) == ["Publicity", "Posters", "Banner"] and stamps(tab)[0] == "Thu Mar 4"
}

test "Start my own is only offered, or carried out, while the example is the only series" {
  set_time_limit(120s)
  (tab, other) = (open_tab(week), open_tab(week))
  tab.click("Start my own")
  start(other, "Book club")
  expect other.is_visible("What has to happen before each event?")
  tab.click("Start")
  expect tab.has_text(css("dialog .alert"), "another tab")
  tab.click("Cancel")
  expect not tab.is_visible("Start my own") and fixture.saved_library(tab).series.size == 2
  fixture.delete_series(other)
  expect tab.is_visible("Start my own")
}

test "a form doesn't save into a series that was started after its own was undone" {
  set_time_limit(120s)
  other = open_two_series(week)
  start(other, "Book club")
  tab = open_tab(dates)
  open_series(tab, "Book club")
  tab.click("Add events")
  other.click("Undo")
  start(other, "Book club")
  tab.click("Add")
  expect tab.texts(css("dialog .alert")) == ["That series is no longer there."]
}

test "two series can share a date, which the forms point out, but one series can't" {
  tab = open_two_series(bears)
  tab.click("Change event")
  expect tab.count(css(".shared")) == 0
  tab.type("Date", "2027-03-18")
  expect tab.texts(css(".shared")) == ["Thu Mar 18 also has Ada, of Evenings."]
  tab.click("Cancel")

  tab.click("Add events")
  tab.type("Name", "Owls")
  tab.type("Date", "2027-03-18")
  expect tab.texts(css(".shared")) == ["Thu Mar 18 also has Ada, of Evenings."]
  tab.click("Add")
  add_event(tab, "Foxes", "2027-03-18")
  expect tab.is_visible("There's already an event on that date.")

  tab.visit("/?week=2")
  expect tab.texts(css(".day:has(.task, .night) :is(h2, .title, .for, .night)"))
    == ["Wed Mar 17", "Posters", "Owls, Mar 18", "Thu Mar 18", "Ada Evenings", "Owls Story time"]
  fixture.set_date(tab, "Posters, for Owls, of Story time", "2027-03-04")
  tab.click("Week")
  expect tab.texts(css(".day:has(.task + .task) :is(h2, .for)"))
    == ["Thu Mar 4", "Bears, Mar 5", "Ada, Mar 18", "Owls, Mar 18"]
}
