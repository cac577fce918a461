import json
import test_tabs { BrowserTab, css, open_tab }
import ../rules/closed_days { ClosedDays }
import ../rules/helpers
import ../rules/series { Series }
import ./fixture { ada, add_from, bo, choose, open_sample, restore, set_date, stamps, titles }

with test_tabs

test "a first visit goes from the example to a checklist of one's own" {
  tab = open_tab("/")
  tab.click("Start my own")
  tab.type("Name", "Story time")
  tab.click("Start")
  expect not tab.is_visible("Start my own") and tab.title() == "Master · Story time"
  tab.click("Add a task")
  tab.type("Task", "Pick a book")
  tab.click("Save")
  tab.click("Checklists")
  tab.click("Add events")
  tab.click("Add")
  tab.reload()
  expect titles(tab) == ["Pick a book"] and stamps(tab) == ["Mon Mar 22"]
}

test "a new series can keep the master, without the old events' exceptions" {
  tab = open_sample(ada)
  tab.click("Design")
  tab.click("Add a one-off task")
  tab.type("Task", "Banner")
  tab.click("Save")
  choose(tab, "Start a new series…")
  tab.click("Copy the master of “Evenings”")
  tab.click("Start")
  tab.click("Add events")
  tab.type("Date", "2027-03-18")
  tab.click("Add")
  tab.click("Checklists")
  expect stamps(tab) == ["Sat Mar 6", "Wed Mar 3", "Fri Feb 26", "Thu Mar 18"]
  expect not tab.is_checked("Design")
}

test "a backup carries the name, the ticks and the dates to another browser" {
  tab = open_sample(bo)
  tab.click("Design")
  set_date(tab, "Chairs", "2027-03-24")
  choose(tab, "Rename the series…")
  tab.type("Name", "Poetry")
  tab.click("Save")
  choose(tab, "Download a backup")

  other = open_tab(bo, browser: "laptop")
  restore(other, tab.downloads()[0].body)
  expect other.title() == "Checklists · Poetry" and other.is_checked("Design")
  expect stamps(other) == ["Mon Mar 15", "Fri Mar 12", "Sat Mar 6", "Wed Mar 24"]
}

test "a file that isn't a backup changes nothing" {
  twice = `{"id":0,"title":"A","lead":1,"depth":0,"scope":"master"}`
  repeated = `{"name":"A","closed":{},"events":[],"next_event_id":0,"outline":{"tasks":[`
    + "{twice},{twice}]}}"
  tab = open_sample(ada)
  for text in ["hello", `{"name":"some-package"}`, repeated] {
    restore(tab, text.bytes)
    expect tab.is_visible("That isn't a backup from this page, so nothing has changed.")
    tab.click("Cancel")
  }

  expect tab.is_disabled("Undo")
}

test "the page says when it can't save, or can't read what was saved" {
  tab = open_sample(ada)
  tab.set_storage_full(true)
  tab.click("Design")
  expect tab.has_text(css("main > .alert"), "couldn't save your changes")
  tab.set_storage_full(false)
  tab.store(:unsent, "library", "nonsense")
  tab.reload()
  expect tab.has_text(css("main > .alert"), "can't be read")
}

test "the calendar file has each event, and each task that's still to do" {
  tab = open_sample(ada)
  for title in ["Publicity", "Posters", "Design"] { tab.click(title) }
  choose(tab, "Export to a calendar")
  text = tab.downloads()[0].text()
  lines = text.split_text("\r\n").list()
  expect lines.filter_map(line => line.strip_prefix("SUMMARY:"))
    == ["Ada", "Chairs (Ada)", "Bo", "Publicity (Bo)", "Posters (Bo)", "Design (Bo)", "Chairs (Bo)"]
  expect lines.filter_map(line => line.strip_prefix("DTSTART;VALUE=DATE:2027"))
    == ["0318", "0318", "0325", "0315", "0312", "0306", "0325"]

  // This series has no calendar id, like one from an earlier version, so it keeps those entries'
  // ids.
  expect lines.filter_map(line => line.strip_prefix("UID:countdown-"))
    == ["0", "0-3", "1", "1-0", "1-1", "1-2", "1-3"]
}

test "a backup has a tick that another tab made while this one was frozen" {
  tab = open_sample(ada)
  var series = fixture.sample_series()
  series.tick(0, 1)
  fixture.save_elsewhere(tab, fixture.as_saved(series), is_heard: false)
  choose(tab, "Download a backup")
  expect tab.downloads()[0].text() == fixture.as_saved(series)
}

// Returns all that a person can see or take away after choosing `item`. If it's empty, they only
// leave the tab and come back.
fn outcome(tab: BrowserTab, item: Str) -> (List<Text>, List<Text>) {
  if item == "Back it up first" {
    tab.click("Start my own")
    tab.click(item)
  } else if item.is_empty() {
    tab.hide()
    tab.show()
  } else {
    choose(tab, item)
  }

  files = tab.downloads()
    .map(file => file.text().lines().filter(it => not it.starts_with("DTSTAMP")).join("\n"))
  (stamps(tab), files)
}

test "a tab that has missed a save shows and gives out just what a fresh one does" {
  set_time_limit(120s)
  item = each("", "Download a backup", "Export to a calendar", "Back it up first")
  var series = fixture.sample_series()
  series.is_example = true
  stale = fixture.open_with(series, ada)
  _ = series.change_master(:revise(0, "Publicity", 14))
  fixture.save_elsewhere(stale, fixture.as_saved(series), is_heard: false)
  expect outcome(stale, item) == outcome(fixture.open_with(series, ada, browser: "laptop"), item)
}

fn exported_ids(tab: BrowserTab) -> List<Text> {
  choose(tab, "Export to a calendar")
  file = tab.downloads().last() else panic("nothing was exported")
  file.text().lines().filter_map(line => line.strip_prefix("UID:")).map(id => "{id}")
}

fn start_with_master(tab: BrowserTab) {
  if tab.is_visible("Start my own") {
    tab.click("Start my own")
  } else {
    choose(tab, "Start a new series…")
  }

  tab.click(css("dialog [type=checkbox]"))
  tab.click("Start")
  tab.click("Add events")
  tab.click("Add")
}

test "two people's series don't overwrite each other in the calendar that they share" {
  (mine, yours) = (open_tab("/"), open_tab("/", browser: "laptop"))
  for tab in [mine, yours] { start_with_master(tab) }
  taken = exported_ids(mine)
  expect taken.size == 15 and not exported_ids(yours).any(id => taken.has(id))
}

type Origin = example | started | started_after_restoring

fn series_from(origin: Origin, browser: Str) -> BrowserTab {
  tab = open_tab("/", browser: browser)
  if origin == :started_after_restoring { restore(tab, json.encode(fixture.sample_series()).bytes) }
  if origin == :example { tab.click("Hide this note") } else { start_with_master(tab) }
  if origin == :started_after_restoring {
    fixture.open_series(tab, "Evenings")
    fixture.delete_series(tab)
  }

  tab
}

test "however a series began, its calendar ids are its own, and a reload or a backup keeps them" {
  set_time_limit(120s)
  origin = each(Origin.example, Origin.started, Origin.started_after_restoring)
  (mine, yours) = (series_from(origin, "desk"), series_from(origin, "laptop"))
  ids = exported_ids(mine)
  expect not ids.is_empty() and not exported_ids(yours).any(id => ids.has(id))

  mine.reload()
  expect exported_ids(mine) == ids
  choose(mine, "Download a backup")
  restore(yours, mine.downloads().last()?.body else [])
  expect exported_ids(yours) == ids
}

test "a backup with a number that the page can't work with is refused" {
  saved = json.encode(fixture.sample_series())
  tab = open_sample(ada)
  for (sound, damaged) in [
    (`"depth":2`, `"depth":2000000000`),
    (`"next_event_id":2`, `"next_event_id":9223372036854775807`),
  ] {
    restore(tab, saved.replace(sound, damaged).bytes)
    expect tab.is_visible("That isn't a backup from this page, so nothing has changed.")
    tab.click("Cancel")
  }
}

test "the calendar file covers every series, whichever is open" {
  tab = fixture.open_two_series(ada)
  expect exported_ids(tab).map(id => id.replace("countdown-", ""))
    == ["0@evenings", "0-0@evenings", "0-1@evenings", "0@story-time", "0-0@story-time"]
}

const films_id = "5b1e0c9a-3f47-4d62-9a10-7c2e8b6d4f03"

// The last version to have just one series wrote this. It's closed on Fridays. For Dee, on March
// 19, Tickets is done on March 4, and Popcorn is open on March 11.
const films = `{"name":"Films","is_example":false,"calendar_id":"`
  + films_id
  + `","closed":{"weekdays":[5],"closures":[]},"outline":{"tasks":[`
  + `{"id":0,"title":"Tickets","lead":14,"depth":0,"scope":"master"},`
  + `{"id":1,"title":"Popcorn","lead":7,"depth":0,"scope":"master"}]},`
  + `"events":[[0,{"id":0,"day":20896,"name":"Dee","is_put_away":false,`
  + `"marks":[[0,{"ticked_for":20881,"is_skipped":false,"note":""}]],"added_after":[]}]],`
  + `"next_event_id":1}`

fn names(tab: BrowserTab) -> List<Text> {
  fixture.saved_library(tab).series.values().map(it => it.name)
}

test "an earlier version's backup can be added, added again under a free name, and restored" {
  set_time_limit(120s)
  tab = fixture.open_two_series(ada)
  add_from(tab, films)
  expect tab.has_text(css(".toast"), "Added “Films”. The file's closed days differ from yours")
  expect fixture.saved_library(tab).closed == ClosedDays()
  fixture.open_series(tab, "Films")
  expect stamps(tab) == ["Thu Mar 4", "Fri Mar 12"] and tab.is_checked("Tickets")

  add_from(tab, films)
  expect tab.has_text(css("dialog .alert"), "There's already a series called “Films”.")
  tab.click("Cancel")
  choose(tab, "Rename the series…")
  tab.type("Name", "Cinema")
  tab.click("Save")
  add_from(tab, films)
  expect names(tab) == ["Evenings", "Story time", "Cinema", "Films"]
  ids = exported_ids(tab)
  expect ids.size == 9 and Set.of(ids).size == 9
  expect ids[5..7] == ["countdown-0@{films_id}", "countdown-0-1@{films_id}"]

  restore(tab, films.bytes)
  expect names(tab) == ["Films"] and fixture.saved_library(tab).closed.weekdays == [5]
  expect stamps(tab) == ["Thu Mar 4", "Thu Mar 11"]
}

test "a backup has every series, which can be restored or added, and adding can be undone" {
  set_time_limit(120s)
  tab = fixture.open_two_series(ada)
  choose(tab, "Download a backup")
  other = fixture.open_with(Series("Mine"), ada, browser: "laptop")
  add_from(other, tab.downloads()[0].text())
  expect other.is_visible("Added 2 series.") and names(other) == ["Mine", "Evenings", "Story time"]
  expect exported_ids(other) == exported_ids(tab)
  other.click("Undo")
  expect other.is_visible("Undo removed “Evenings”, “Story time”.") and names(other) == ["Mine"]
  restore(other, tab.downloads()[0].body)
  expect fixture.saved_library(other) == fixture.saved_library(tab)
}

test "a damaged file, or one name that's taken, refuses the whole file and says why" {
  set_time_limit(120s)
  saved = json.encode(helpers.two_series())
  tab = fixture.open_with(Series("STORY TIME"), ada)
  for (text, reason) in [
    (saved, "There's already a series called “STORY TIME”."),
    (saved.replace(`"lead":1,`, `"lead":999,`), "That file is damaged"),
  ] {
    add_from(tab, text)
    expect tab.has_text(css("dialog .alert"), reason)
    tab.click("Cancel")
    expect names(tab) == ["STORY TIME"]
      and tab.is_disabled("Undo")
      and not tab.is_visible("Open series")
  }
}

test "a series that shares a calendar id keeps its entries' ids, which new events then avoid" {
  set_time_limit(120s)
  var later = Series("Later")
  later.skip_event_ids_below(2)
  _ = later.add_event(helpers.day("2027-05-01"), "Cy")
  tab = fixture.open_with(fixture.plain([]), ada)
  add_from(tab, json.encode(later))
  tab.click("Add events")
  tab.click("Add")
  expect exported_ids(tab) == ["countdown-0", "countdown-1", "countdown-3", "countdown-2"]
}

test "a form doesn't save into an old backup's series just because that has the same name" {
  set_time_limit(120s)
  (tab, other) = (open_sample(ada), open_tab(ada))
  tab.click("Change Publicity")
  tab.type("Note", "Blue")
  restore(other, json.encode(fixture.plain([("Cake", 1)])).bytes)
  tab.click("Save")
  expect tab.texts(css("dialog .alert")) == ["That series is no longer there."]
}
