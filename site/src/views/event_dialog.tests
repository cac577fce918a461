import test_tabs { BrowserTab, css, open_tab }
import ../rules/helpers
import ../rules/series { Series }
import ./fixture { ada, open_sample, open_with, set_date, stamps, titles, week }

with test_tabs

fn card_dates(tab: BrowserTab) -> List<Text> { tab.texts(css(".event-card .when span")) }

test "a monthly run is stamped out, leaving out a date that's already there" {
  tab = open_sample(ada)
  tab.click("Add events")
  tab.type("Date", "2027-03-18")
  tab.type("Repeat", "same_weekday")
  tab.type("How many", "3")
  expect tab.texts(css(".planned .badge"))
    == ["Thu Mar 18, already listed", "Thu Apr 15", "Thu May 20"]
  tab.click("Add")
  expect card_dates(tab) == ["Thu Mar 18", "Thu Mar 25", "Thu Apr 15", "Thu May 20"]
  tab.click(css(".event-card strong", text: "Apr 15 event"))
  expect stamps(tab) == ["Mon Apr 5", "Fri Apr 2", "Sat Mar 27", "Thu Apr 15"]
}

test "a new event needs a free date and a sensible count" {
  tab = open_sample(ada)
  tab.click("Add events")
  tab.type("Date", "2027-03-25")
  tab.click("Add")
  expect tab.is_visible("There's already an event on that date.")
  tab.type("Repeat", "weekly")
  tab.type("How many", "0")
  tab.click("Add")
  expect tab.is_visible("Enter from 1 to 52 events.")
}

test "a postponed event takes its deadlines along, but not a tick or a date set by hand" {
  tab = open_sample(ada)
  tab.click("Design")
  set_date(tab, "Chairs", "2027-03-17")
  tab.click("Change event")
  tab.type("Date", "2027-04-01")
  tab.click("Save")
  expect stamps(tab) == ["Mon Mar 22", "Fri Mar 19", "Fri Feb 26", "Wed Mar 17"]
  expect card_dates(tab) == ["Thu Mar 25", "Thu Apr 1"]
}

test "a deleted event comes back with its ticks" {
  tab = open_sample(ada)
  tab.click("Design")
  tab.click("Change event")
  tab.click("Delete")
  expect tab.texts(css("h1")) == ["Bo"]
  tab.click("Undo that")
  expect tab.texts(css("h1")) == ["Ada"] and tab.is_checked("Design")
}

test "a past event can be put away, so that it stops nagging" {
  var series = fixture.sample_series()
  series.revise_event(0, helpers.day("2027-02-25"), "Ada")
  tab = open_with(series, ada)
  tab.click("Put away")
  tab.visit(week)
  expect titles(tab) == ["Design"]
  tab.visit(ada)
  tab.click("Bring back")
  tab.visit(week)
  expect titles(tab).size == 5
}

test "the first event can be added from the empty screen" {
  tab = open_with(Series("New"), ada)
  tab.click("Add events")
  tab.click("Add")
  expect card_dates(tab) == ["Mon Mar 29"] and tab.is_visible("Write the master outline")
}

test "an event that was put away and then gets a new date is back in the week" {
  var series = fixture.sample_series()
  series.revise_event(0, helpers.day("2027-02-25"), "Ada")
  tab = open_with(series, ada)
  tab.click("Put away")
  tab.click("Change event")
  tab.type("Date", "2027-03-18")
  tab.click("Save")
  tab.visit(week)
  expect tab.texts(css(".for")) == ["Ada, Mar 18", "Ada, Mar 18", "Ada, Mar 18", "Bo, Mar 25"]
}

fn move_event(tab: BrowserTab, date: Str) {
  tab.click("Change event")
  tab.type("Date", date)
  tab.click("Save")
}

test "postponing the event on the screen doesn't switch to another, however it was reached" {
  tab = open_with(fixture.plain([("Publicity", 14)]), week)
  if each(true, false) { tab.click("Checklists") } else { tab.visit("/?show=checklists&event=9") }
  move_event(if each(true, false) { tab } else { open_tab(ada) }, "2027-04-22")
  expect tab.texts(css("h1")) == ["Ada"] and stamps(tab) == ["Thu Apr 8"]
}

test "a postponed event is still shown after a reload, and the top bar leads to the next one" {
  tab = open_with(fixture.plain([]), week)
  tab.click("Checklists")
  move_event(tab, "2027-04-22")
  tab.reload()
  expect tab.texts(css("h1")) == ["Ada"]
  tab.click("Checklists")
  expect tab.texts(css("h1")) == ["Bo"]
}
