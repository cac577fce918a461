// No day is closed at first. Publicity is 14 days before the event, and Posters 2 before that.
import test_tabs { BrowserTab, css }
import ../rules/helpers { day, today }
import ../rules/series { Series }
import ./fixture { ada, add_closure, add_from, bo, choose, dates, restore, set_date, stamps }

with test_tabs

const cy = "/?show=checklists&event=2"

// The events on `more_dates` are numbered from 3.
fn open_julys(more_dates: [Str] = []) -> BrowserTab {
  var series = Series("Evenings")
  publicity = series.change_master(:add(none, "Publicity", 14, today))
  _ = series.change_master(:add(publicity, "Posters", 2, today))
  for (date, name) in [("2027-07-18", "Ada"), ("2028-07-18", "Bo"), ("2026-07-18", "Cy")] {
    _ = series.add_event(day(date), name)
  }

  for date in more_dates { _ = series.add_event(day(date), "") }
  fixture.open_with(series, dates)
}

fn add_fourth(tab: BrowserTab) {
  add_closure(tab, "2027-07-04", reason: "Fourth", is_yearly: true)
}

fn listed(tab: BrowserTab) -> List<Text> { tab.texts(css(".closures small")) }

fn moves(tab: BrowserTab) -> List<Text> { tab.texts(css(".task .remark.moved")) }

fn stamps_at(tab: BrowserTab, address: Str) -> List<Text> {
  tab.visit(address)
  stamps(tab)
}

test "a yearly closure is listed once, and moves deadlines in earlier and later years" {
  tab = open_julys()
  add_fourth(tab)
  expect listed(tab) == ["Jul 4, every year"]
  expect stamps_at(tab, ada) == ["Sat Jul 3", "Thu Jul 1"]
  expect moves(tab) == ["Moved from Sun Jul 4: Fourth"]
  expect stamps_at(tab, bo) == ["Mon Jul 3", "Sat Jul 1"]
  expect stamps_at(tab, cy) == ["Fri Jul 3", "Wed Jul 1"]
  tab.visit("/?week=70")
  expect tab.texts(css(".day.closed h2")) == ["Tue Jul 4"]
  expect tab.texts(css(".day.closed .quiet")) == ["Closed: Fourth"]
}

test "with Every year unticked, a closure is for its own year" {
  tab = open_julys()
  add_closure(tab, "2027-07-04", reason: "Fourth")
  expect listed(tab) == ["Jul 4, 2027"]
  expect stamps_at(tab, ada) == ["Sat Jul 3", "Thu Jul 1"]
  expect stamps_at(tab, bo) == ["Tue Jul 4", "Sun Jul 2"]
  expect stamps_at(tab, cy) == ["Sat Jul 4", "Thu Jul 2"]
}

test "a yearly closure can run over New Year, and is listed by its first day" {
  tab = open_julys(more_dates: ["2030-01-16", "2030-01-17"])
  tab.click("Closed every Sunday")
  add_closure(tab, "2027-12-24", last: "2028-01-02", is_yearly: true)
  expect stamps_at(tab, "/?show=checklists&event=3") == ["Sat Dec 22", "Thu Dec 20"]
  expect stamps_at(tab, "/?show=checklists&event=4") == ["Thu Jan 3", "Sat Dec 22"]
  add_fourth(tab)
  tab.click("Tue Mar 9")
  tab.click("Close this day")
  expect listed(tab) == ["Jul 4, every year", "Dec 24 to Jan 2, every year", "Mar 9, 2027"]
}

test "February 29 is closed between two days, or alone, in the years that have one" {
  tab = open_julys(more_dates: ["2028-03-14", "2029-03-14", "2029-03-15"])
  add_closure(tab, "2027-02-28", last: "2027-03-01", is_yearly: true)
  expect stamps_at(tab, "/?show=checklists&event=3")[0] == "Sun Feb 27"
  expect moves(tab) == ["Moved from Tue Feb 29: closed"]

  tab.visit(dates)
  tab.click("Reopen Feb 28 to Mar 1, every year")
  expect tab.is_visible("Removed the closure of Feb 28 to Mar 1 for every year.")
  add_closure(tab, "2028-02-29", is_yearly: true)
  expect listed(tab) == ["Feb 29, every year"]
  expect stamps_at(tab, "/?show=checklists&event=3")[0] == "Mon Feb 28"
  expect stamps_at(tab, "/?show=checklists&event=4")[0] == "Wed Feb 28" and moves(tab) == []
  expect stamps_at(tab, "/?show=checklists&event=5")[0] == "Thu Mar 1" and moves(tab) == []
}

test "a yearly closure holds for every series, and moves no tick or date set by hand" {
  set_time_limit(120s)
  tab = open_julys()
  tab.visit(ada)
  tab.click("Publicity")
  tab.visit(bo)
  set_date(tab, "Publicity", "2028-07-04")
  choose(tab, "Start a new series…")
  tab.type("Name", "Story time")
  tab.click("Start")
  fixture.add_to_master(tab, "Books", 1)
  tab.click("Dates")
  tab.click("Add events")
  tab.type("Date", "2029-07-05")
  tab.type("Name", "Bears")
  tab.click("Add")

  add_fourth(tab)
  tab.click("Checklists")
  expect stamps(tab) == ["Tue Jul 3"]
  choose(tab, "Export to a calendar")
  expect tab.downloads()[0].text().contains("DATE:20290703\r\nSUMMARY:Books (Bears)")

  fixture.open_series(tab, "Evenings")
  for is_reopened in [false, true] {
    tab.visit(dates)
    if is_reopened { tab.click("Reopen Jul 4, every year") }
    expect stamps_at(tab, ada)[0] == "Sun Jul 4" and tab.is_checked("Publicity")
    expect stamps_at(tab, bo)[0] == "Tue Jul 4" and tab.is_visible("Date set by hand")
    expect tab.is_visible("That's a closed day") == not is_reopened
  }
}

test "a yearly closure comes before another on its day, and is reopened for every year" {
  set_time_limit(120s)
  tab = open_julys()
  add_closure(tab, "2028-07-04", reason: "Roof")
  add_fourth(tab)
  expect stamps_at(tab, bo)[0] == "Mon Jul 3" and moves(tab) == ["Moved from Tue Jul 4: Fourth"]
  add_closure(tab, "2030-07-04", reason: "Fourth", is_yearly: true)
  expect listed(tab) == ["Jul 4, every year", "Jul 4, 2028"]

  tab.click("Later months")
  tab.click("Sun Jul 4 · Closed: Fourth")
  tab.click(css("[role=menuitem]", text: "Reopen Jul 4, every year"))
  expect tab.is_visible("Removed the closure of Jul 4 for every year.")
  expect listed(tab) == ["Jul 4, 2028"]

  // A visit would load the page again, and so end Undo.
  tab.click(css(".events a", text: "Ada"))
  expect stamps(tab)[0] == "Sun Jul 4"
  tab.click("Dates")
  tab.click(css(".events a", text: "Bo"))
  expect stamps(tab)[0] == "Mon Jul 3" and moves(tab) == ["Moved from Tue Jul 4: Roof"]
  tab.click("Undo")
  expect moves(tab) == ["Moved from Tue Jul 4: Fourth"]
}

test "the whole year can't be closed, even if another tab has closed the rest of it" {
  tab = open_julys()
  add_closure(tab, "2026-07-04", last: "2027-07-04", is_yearly: true)
  expect tab.is_visible("At least one day of the year has to stay open.") and listed(tab) == []

  add_closure(test_tabs.open_tab(dates), "2027-01-01", last: "2027-07-03", is_yearly: true)
  tab.type("Last day, if it's more than one", "2026-12-31")
  tab.click("Add")
  expect tab.is_visible("At least one day of the year has to stay open.")
  expect listed(tab) == ["Jan 1 to Jul 3, every year"]
}

test "a backup carries a yearly closure to another browser" {
  set_time_limit(120s)
  tab = open_julys()
  add_fourth(tab)
  choose(tab, "Download a backup")
  other = fixture.open_with(Series("Mine"), dates, browser: "laptop")
  restore(other, tab.downloads()[0].text().bytes)
  expect listed(other) == ["Jul 4, every year"] and stamps_at(other, bo)[0] == "Mon Jul 3"
}

// The last version to have no yearly closures wrote this. It's closed on July 4, 2027, and its one
// task is 14 days before Dee, on July 18, 2028.
const films = `{"closed":{"weekdays":[],"closures":[{"first":21003,"last":21003,"reason":""}]},`
  + `"series":{"c37c0e48-61db-45d6-b01c-5cb7c6e2fabb":{"id":"c37c0e48-61db-45d6-b01c-5cb7c6e2fabb",`
  + `"name":"Films","is_example":false,"calendar_id":"c37c0e48-61db-45d6-b01c-5cb7c6e2fabb",`
  + `"closed":{"weekdays":[],"closures":[{"first":21003,"last":21003,"reason":""}]},`
  + `"outline":{"tasks":[{"id":0,"title":"Tickets","lead":14,"depth":0,"scope":"master"}]},`
  + `"events":[[0,{"id":0,"day":21383,"name":"Dee","is_put_away":false,"marks":[],`
  + `"added_after":[]}]],"next_event_id":1}}}`

test "an earlier version's backup closes July 4 of one year, which differs from every year" {
  set_time_limit(120s)
  tab = open_julys()
  add_fourth(tab)
  add_from(tab, films)
  expect tab.has_text(css(".toast"), "Added “Films”. The file's closed days differ from yours")
  expect listed(tab) == ["Jul 4, every year"]
  restore(tab, films.bytes)
  expect listed(tab) == ["Jul 4, 2027"]
  expect stamps_at(tab, "/?show=checklists") == ["Tue Jul 4"]
}

test "what an earlier version saved opens with no yearly closure" {
  tab = test_tabs.open_tab(dates)
  tab.store(:unsent, "library", films)
  tab.reload()
  expect listed(tab) == ["Jul 4, 2027"]
  expect stamps_at(tab, "/?show=checklists") == ["Tue Jul 4"]
}
