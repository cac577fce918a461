// Makes random edits by clicking, typing and dragging, and makes the same ones natively. The page
// runs its own JavaScript build of the rules, so this notices if that ever gives another answer, or
// if a control makes the wrong call. names_model.tests checks that the native answers are right.
import random
import test_tabs { BrowserTab, css }
import ../rules/days
import ../rules/draft { Draft }
import ../rules/edits { Edit, edited }
import ../rules/event { Mark }
import ../rules/outline { EventId, TaskId }
import ../rules/series { Series }
import ../words
import ./fixture { open_with, stamps, titles }
import ../rules/checklist

with test_tabs

fn show_master(tab: BrowserTab) { tab.click("Master") }

fn show_event(tab: BrowserTab, id: EventId) {
  tab.click("Checklists")
  tab.click(css("#card-{id} a"))
}

// Names repeat, so a task is found by its position.
fn master_at(series: Series, id: TaskId) -> Size {
  series.outline.master_tasks().find_where(task => task.id == id) else panic("not in the master")
}

fn master_title(series: Series, id: TaskId) -> Text {
  css(".outline [role=treeitem]:nth-child({master_at(series, id) + 1} of [role=treeitem]) .title")
}

fn in_task(series: Series, event: EventId, id: TaskId, part: Str) -> Text {
  rows = series.rows(series.events.get(event) else panic("no such event"))
  at = rows.find_where(row => row.task.id == id) else panic("not on the checklist")
  css(".task:nth-child({at + 1}) {part}")
}

fn open_task(tab: BrowserTab, series: Series, event: EventId, id: TaskId) {
  show_event(tab, event)
  tab.click(in_task(series, event, id, ".title"))
}

fn fill_in(tab: BrowserTab, series: Series, entry: Draft) {
  match (entry.only_for, entry.id) {
    (none, none) => {
      show_master(tab)
      tab.click("Add a task")
    }
    (none, some(id)) => {
      show_master(tab)
      tab.click(master_title(series, id))
    }
    (some(event), none) => {
      show_event(tab, event)
      tab.click("Add a one-off task")
    }
    (some(event), some(id)) => {
      open_task(tab, series, event, id)
      tab.click("Name and timing…")
    }
  }

  tab.type("Task", entry.title)
  tab.type("Days", "{entry.days else 0}")
  tab.type("Before or after", entry.side.name)
  if tab.is_enabled("Hangs from") and (entry.id is none or entry.only_for is none) {
    tab.type("Hangs from", entry.parent.map(id => "{id}") else "the event")
  }
}

fn fill_in_mark(tab: BrowserTab, mark: Mark) {
  tab.type("Note", mark.note)
  if mark.is_ticked() { return }
  if tab.is_checked("Not needed this time") != mark.is_skipped { tab.click("Not needed this time") }
  if mark.date_by_hand is some(day) {
    tab.type("Date", "{days.to_date(day)}")
    tab.click("Set by hand")
  } else {
    tab.click(css("fieldset > label > input[name=deadline]"))
  }
}

// Drops a task on its new parent, or with none, uses the keys to take it one level out. Returns the
// move that this should make.
fn move(tab: BrowserTab, series: Series, id: TaskId, parent: TaskId?) -> Edit? {
  show_master(tab)
  if parent is some(into) {
    tab.drag(master_title(series, id), master_title(series, into))

    // A task that's dropped where it already is doesn't move.
    last = series.outline.children(into).last_where(task => task.scope == :master)
    return if last?.id == id { none } else { :drag(id, into, none) }
  }

  above = try series.outline.parent_of(id)
  tab.press_in(css(".outline"), "home")
  for _ in 0..master_at(series, id) { tab.press("down") }
  tab.press("alt+shift+left")
  later = series.outline.master_tasks()[(master_at(series, above.id) + 1)..]
  next = later.first_where(task => task.depth <= above.depth)
  before: TaskId? = if next is some(task) and task.depth == above.depth { task.id } else { none }
  :drag(id, series.outline.parent_of(above.id)?.id, before)
}

// Returns the edit that was made, if any.
fn make(tab: BrowserTab, series: Series, step: Edit) -> Edit? {
  match step {
    :save(entry) => {
      fill_in(tab, series, entry)
      tab.click("Save")
    }
    :promote(entry) => {
      fill_in(tab, series, entry)
      tab.click("Add to the master")
    }
    :drag(id, parent, _) => return move(tab, series, id, parent)
    :remove(id) => {
      show_master(tab)
      tab.click(master_title(series, id))
      tab.click("Remove")
    }
    :remove_from(event, id) => {
      open_task(tab, series, event, id)
      tab.click("Remove")
    }
    :toggle(event, id) => {
      show_event(tab, event)
      tab.click(in_task(series, event, id, "input"))
    }
    :set_mark(event, id, mark) => {
      open_task(tab, series, event, id)
      fill_in_mark(tab, mark)
      tab.click("Save")
    }
    :replace_event(_) => return none
  }

  step
}

// Events aren't compared whole, since the page can store a blank mark, which is the same as none.
fn checklists(series: Series) -> List<List<checklist.Row>> {
  series.events_by_date().map(event => series.rows(event))
}

test "the page makes random edits just as the native rules do" {
  set_time_limit(300s)
  var rng = random.new(each(0..4)), series = edits.empty_series()

  // It starts from a series that's already tangled.
  for _ in 0..40 {
    series = edited(series, edits.random_edit(edit rng, series)) catch _ { continue }
  }

  tab = open_with(series, fixture.master)
  tab.resize(1200, 2000)
  for _ in 0..25 {
    step = make(tab, series, edits.random_edit(edit rng, series)) else continue
    saved = copy fixture.saved_library(tab).first()

    // Only the page knows the random origin that it gave to any new tasks.
    origin: Text = saved.outline.get(series.outline.tasks.size)?.origin else ""
    series = edited(series, step, origin: origin) catch refusal {
      expect tab.is_visible(words.refused(refusal))
      tab.reload()
      series
    }

    expect saved.outline == series.outline and checklists(saved) == checklists(series)
  }

  for event in series.events_by_date() {
    show_event(tab, event.id)
    rows = series.rows(event)
    expect titles(tab) == rows.map(row => row.task.title)
    expect stamps(tab) == rows.map(row => stamp(row.due))
  }
}

fn stamp(day: days.Day) -> Text {
  date = days.to_date(day)
  weekday = ["Mon", "Tue", "Wed", "Thu", "Fri", "Sat", "Sun"][date.weekday() - 1]
  "{weekday} {["Jan", "Feb", "Mar", "Apr", "May", "Jun"][date.month - 1]} {date.day}"
}
