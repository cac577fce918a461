// A task that the master gains after an event is over.
import test_tabs { BrowserTab, css }
import ../rules/helpers { day }
import ./fixture { add_to_master, open_with, plain, remove_from_master, stamps, titles, week }

with test_tabs

const cy = "/?show=checklists&event=2"
const remark = "Added after this event"

// Cy was on February 18. Its Cake would have been due on the 16th, and its Report is due on
// March 4.
fn open_after_adding() -> BrowserTab {
  var series = plain([])
  _ = series.add_event(day("2027-02-18"), "Cy")
  tab = open_with(series, week)
  add_to_master(tab, "Cake", 2)
  add_to_master(tab, "Report", -14)
  tab.visit(cy)
  tab
}

fn progress(tab: BrowserTab) -> List<Text> { tab.texts(css("#card-2 small span")) }

test "a past event lists a new task that's already too late for it, but doesn't owe it" {
  set_time_limit(120s)
  tab = open_after_adding()
  expect progress(tab) == ["0 of 1 done"] and titles(tab) == ["Cake", "Report"]
  expect tab.texts(css(".remark")) == ["2 days before the event", remark, "14 days after the event"]

  tab.click("Week")
  expect titles(tab) == ["Report"] and not tab.is_visible("Overdue")
  expect tab.texts(css(".day:has(.task) h2")) == ["Thu Mar 4"]

  // The dots are Cy's Report, Ada's two tasks and Bo's two.
  tab.click("Dates")
  tab.click("Earlier months")
  expect tab.texts(css(".day:has(i)")) == ["4", "16", "1", "13", "29"]

  tab.click("More")
  tab.click("Export to a calendar")
  exported = tab.downloads()[0].text()
  expect exported.contains("Report (Cy)") and not exported.contains("Cake (Cy)")
}

test "a tick or a date set by hand makes it an ordinary task, even once that's taken off" {
  set_time_limit(120s)
  tab = open_after_adding()
  if each(true, false) {
    tab.click("Cake")
    expect progress(tab) == ["1 of 2 done"] and not tab.is_visible(remark)
    tab.click("Cake")
  } else {
    fixture.set_date(tab, "Cake", "2027-03-02")
    expect progress(tab) == ["0 of 2 done"] and not tab.is_visible(remark)
    tab.click("Change Cake")
    tab.click("Calculated: Tue Feb 16")
    tab.click("Save")
  }

  expect progress(tab) == ["0 of 2 done", "1 late"]
}

test "so does another date for the event, but not another name" {
  set_time_limit(120s)
  tab = open_after_adding()
  tab.click("Change event")
  tab.type("Name", "Cyrus")
  tab.click("Save")
  expect tab.is_visible(remark)
  tab.click("Change event")
  tab.type("Date", "2027-03-25")
  tab.click("Save")
  expect tab.texts(css(".task.open .title")) == ["Cake", "Report"] and not tab.is_visible(remark)
  expect stamps(tab) == ["Tue Mar 23", "Thu Apr 8"]
}

test "it leaves the checklist when it leaves the master" {
  set_time_limit(120s)
  tab = open_after_adding()
  remove_from_master(tab, "Cake")
  tab.visit(cy)
  expect titles(tab) == ["Report"]
}
