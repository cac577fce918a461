import test_tabs { BrowserTab, css, open_blank_tab, open_tab, wait }
import ./fixture { ada, open_evenings, titles, week }

with test_tabs

fn subtitle(tab: BrowserTab) -> Text { tab.texts(css(".summary")).join("") }

// In American English, a week runs from Sunday to Saturday.
test "the week combines every event's tasks, after those that are overdue" {
  tab = open_evenings(week)
  expect subtitle(tab) == "Feb 28 to Mar 6 · 4 tasks to do"
  expect titles(tab) == ["Design", "Posters", "Publicity", "Design"]
  expect tab.texts(css(".for")) == ["Ada, Mar 18", "Ada, Mar 18", "Ada, Mar 18", "Bo, Mar 25"]
  expect tab.texts(css(".day:has(.task) h2")) == ["Overdue", "Wed Mar 3", "Sat Mar 6"]
  expect tab.texts(css(".day.today h2")) == ["Mon Mar 1 Today"]
}

test "a tick in the week is the same tick as on the checklist" {
  tab = open_evenings(week)
  tab.click("Posters, for Ada")
  expect subtitle(tab) == "Feb 28 to Mar 6 · 3 tasks to do"
  for label in ["Design, for Ada", "Publicity, for Ada", "Design, for Bo"] { tab.click(label) }
  expect subtitle(tab) == "Feb 28 to Mar 6 · All done"
  tab.visit(ada)
  expect tab.texts(css(".task.done .title")) == ["Publicity", "Posters", "Design"]
}

test "other weeks show their own tasks, closed days and events" {
  tab = open_evenings(week)
  tab.click("Later week")
  expect subtitle(tab) == "Mar 7 to Mar 13 · 1 task to do"
  expect tab.texts(css(".day.closed .quiet")) == ["Closed", "Closed: Stocktake"]
  tab.click("Later week")
  expect tab.texts(css("h1")) == ["In 2 weeks"] and tab.texts(css(".night")) == ["Ada"]
  expect titles(tab) == ["Publicity", "Chairs"]
  tab.click(css("a", text: "Today"))
  tab.click("Earlier week")
  expect subtitle(tab) == "Feb 21 to Feb 27 · 1 task to do"
}

test "a page that's left open moves on to the new day" {
  tab = open_evenings(week)
  wait(16h)
  expect tab.texts(css(".day.today h2")) == ["Tue Mar 2 Today"]
  expect tab.texts(css(".remark.late")) == ["4 days late"]
}

test "today is the date where the person is" {
  tab = open_blank_tab()
  tab.set_time_zone("Pacific/Honolulu")
  tab.visit(week)
  expect tab.texts(css(".day.today h2")) == ["Sun Feb 28 Today"]
}

test "an address that names no screen shows the week" {
  for address in ["/?show=nonsense", "/index.html"] {
    expect open_tab(address).texts(css("h1")) == ["This week"]
  }
}

test "unticking a task that has left the master says where it went, as its checklist does" {
  var series = fixture.evenings()
  series.tick(0, 1)
  _ = series.change_master(:remove(1))
  tab = fixture.open_with(series, week)
  tab.click("Posters, for Ada")
  expect tab.is_visible("“Posters” has gone, since it's no longer in the master.")
  tab.click("Undo that")
  expect tab.is_checked("Posters, for Ada")
}
