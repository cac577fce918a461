import test_tabs { BrowserTab, css, open_blank_tab, open_tab, wait }
import ../rules/helpers { today }
import ../rules/library { Library }
import ../rules/series { Series }
import ./fixture { ada, open_sample, titles, week }

with test_tabs

fn subtitle(tab: BrowserTab) -> Text { tab.texts(css(".summary")).join("") }

// In American English, a week runs from Sunday to Saturday.
test "the week combines every event's tasks, after those that are overdue" {
  tab = open_sample(week)
  expect subtitle(tab) == "Feb 28 to Mar 6 · 4 tasks to do"
  expect titles(tab) == ["Design", "Posters", "Publicity", "Design"]
  expect tab.texts(css(".for")) == ["Ada, Mar 18", "Ada, Mar 18", "Ada, Mar 18", "Bo, Mar 25"]
  expect tab.texts(css(".day:has(.task) h2")) == ["Overdue", "Wed Mar 3", "Sat Mar 6"]
  expect tab.texts(css(".day.today h2")) == ["Mon Mar 1 Today"]
}

test "a task gives the date of an event with no name once" {
  var series = Series("Evenings")
  publicity = series.change_master(:add(none, "Publicity", 14, helpers.today))
  _ = series.change_master(:add(publicity, "Posters", 2, helpers.today))
  _ = series.add_event(helpers.day("2027-03-18"), "")
  tab = fixture.open_with(series, week)
  expect titles(tab) == ["Posters", "Publicity"]
  expect tab.texts(css(".day:has(.task) h2")) == ["Tue Mar 2", "Thu Mar 4"]
  expect tab.texts(css(".for")) == ["Mar 18 event", "Mar 18 event"]
}

test "a tick in the week is the same tick as on the checklist" {
  tab = open_sample(week)
  tab.click("Posters, for Ada")
  expect subtitle(tab) == "Feb 28 to Mar 6 · 3 tasks to do"
  for label in ["Design, for Ada", "Publicity, for Ada", "Design, for Bo"] { tab.click(label) }
  expect subtitle(tab) == "Feb 28 to Mar 6 · All done"
  tab.visit(ada)
  expect tab.texts(css(".task.done .title")) == ["Publicity", "Posters", "Design"]
}

test "other weeks show their own tasks, closed days and events" {
  tab = open_sample(week)
  tab.click("Later week")
  expect subtitle(tab) == "Mar 7 to Mar 13 · 1 task to do"
  expect tab.texts(css(".day.closed .quiet")) == ["Closed", "Closed: Stocktake"]
  tab.click("Later week")
  expect tab.texts(css("h1")) == ["In 2 weeks"] and tab.texts(css(".night")) == ["Ada"]
  expect titles(tab) == ["Publicity", "Chairs"]
  tab.click(css("a", text: "Today"))
  tab.click("Earlier week")
  expect subtitle(tab) == "Feb 21 to Feb 27 · 1 task to do"
}

test "a page that's left open moves on to the new day" {
  tab = open_sample(week)
  wait(16h)
  expect tab.texts(css(".day.today h2")) == ["Tue Mar 2 Today"]
  expect tab.texts(css(".remark.late")) == ["4 days late"]
}

test "today is the date where the person is" {
  tab = open_blank_tab()
  tab.set_time_zone("Pacific/Honolulu")
  tab.visit(week)
  expect tab.texts(css(".day.today h2")) == ["Sun Feb 28 Today"]
}

test "an address that names no screen shows the week" {
  for address in ["/?show=nonsense", "/index.html"] {
    expect open_tab(address).texts(css("h1")) == ["This week"]
  }
}

test "unticking a task that has left the master says where it went, as its checklist does" {
  var series = fixture.sample_series()
  series.tick(0, 1)
  _ = series.change_master(:remove(1))
  tab = fixture.open_with(series, week)
  tab.click("Posters, for Ada")
  expect tab.is_visible("“Posters” has gone, since it's no longer in the master.")
  tab.click("Undo that")
  expect tab.is_checked("Posters, for Ada")
}

test "the week combines every series, and each card and task names its own" {
  tab = fixture.open_two_series(week)
  expect subtitle(tab) == "Feb 28 to Mar 6 · 3 tasks to do"
  expect tab.texts(css(".day:has(.task) h2")) == ["Tue Mar 2", "Thu Mar 4"]
  expect titles(tab) == ["Posters", "Posters", "Publicity"]
  expect tab.texts(css(".for")) == ["Ada, Mar 18", "Bears, Mar 5", "Ada, Mar 18"]
  expect tab.texts(css(".of")) == ["Evenings", "Story time", "Evenings"]
  expect tab.texts(css(".event-card :is(strong, .series-name)"))
    == ["Bears", "Story time", "Ada", "Evenings"]
  expect tab.texts(css(".night")) == ["Bears Story time"]
}

test "the overdue part has every series' tasks" {
  tab = fixture.open_two_series(week)
  tab.close()
  wait(168h)
  later = open_tab(week)
  expect later.texts(css(".carried-over .of")) == ["Evenings", "Story time", "Evenings"]
  expect subtitle(later) == "Mar 7 to Mar 13 · 3 tasks to do"
}

test "a tick, a form and a link act on the task's own series, whichever is open" {
  tab = fixture.open_two_series(week)
  tab.click("Change Posters, for Bears, of Story time")
  expect tab.is_visible("1 day before the event")
  tab.type("Note", "Big print")
  tab.click("Save")
  tab.click("Posters, for Bears, of Story time")
  expect tab.texts(css(".event-card small span")) == ["1 of 1 done", "0 of 2 done"]
  expect fixture.saved_library(tab).first() == helpers.two_series().first()
  tab.click(css(".for", text: "Bears, Mar 5"))
  expect tab.title() == "Checklists · Story time" and tab.is_visible("Big print")
}

test "another series' one-off task can be renamed from the week" {
  var library = helpers.two_series()
  library.change(helpers.story_time_id, today, "", it => _ = it.add_one_off(0, none, "Rug", 0))
  tab = fixture.open_library(library, week)
  tab.click("Change Rug, for Bears, of Story time")
  tab.click("Name and timing…")
  tab.type("Task", "Mat")
  tab.click("Save")
  expect titles(tab) == ["Posters", "Posters", "Publicity", "Mat"]
}

test "a note outlasts its series' deletion, and can be saved once that's undone" {
  tab = fixture.open_two_series(week)
  other = open_tab(week)
  tab.click("Change Posters, for Bears, of Story time")
  tab.type("Note", "Big print")
  fixture.open_series(other, "Story time")
  fixture.delete_series(other)
  tab.click("Save")
  expect tab.is_visible("That series is no longer there.") and tab.value("Note") == "Big print"
  expect fixture.saved_library(tab) == Library(helpers.two_series().first())
  expect subtitle(other) == "Feb 28 to Mar 6 · 2 tasks to do"
  other.click("Undo")
  tab.click("Save")
  expect other.texts(css(".task:has(.note) :is(.for, .note)")) == ["Bears, Mar 5", "Big print"]
}

test "the week can be narrowed to one series, which lasts from week to week and is printed" {
  set_time_limit(120s)
  tab = fixture.open_two_series(week)
  tab.type("Show", "Story time")
  expect subtitle(tab) == "Feb 28 to Mar 6 · 1 task to do" and tab.title() == "Week · Story time"
  expect tab.texts(css(".event-card strong")) == ["Bears"]
  for _ in 0..2 { tab.click("Later week") }
  expect tab.texts(css("h1")) == ["In 2 weeks Story time"] and tab.count(css(".night")) == 0
  tab.click("Earlier week")
  tab.click(css("a", text: "Today"))
  expect tab.texts(css(".for")) == ["Bears, Mar 5"]
  tab.set_printing(true)
  expect tab.texts(css("h1")) == ["This week Story time"] and not tab.is_visible("Show")
  tab.set_printing(false)
  tab.type("Show", "All series")
  expect subtitle(tab) == "Feb 28 to Mar 6 · 3 tasks to do" and tab.title() == "Week · All series"
}

test "a narrowed week adds events to its own series, and says if that has gone" {
  tab = fixture.open_two_series("/?only=story-time")
  tab.click("Add events")
  expect tab.texts(css("dialog .series-name")) == ["Story time"]
  tab.click("Add")
  expect tab.texts(css(".event-card strong")) == ["Bears", "Apr 2 event"]
  other = open_tab(week)
  fixture.open_series(other, "Story time")
  fixture.delete_series(other)
  expect tab.has_text(css("main > .alert"), "no longer there")
    and titles(tab) == ["Posters", "Publicity"]
}
