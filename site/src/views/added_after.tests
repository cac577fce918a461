// A task that the master gains after an event is over.
import json
import test_tabs { BrowserTab, css, open_tab, wait }
import ../rules/helpers { day }
import ../rules/series { Series }
import ./fixture { add_to_master, open_with, plain, remove_from_master, stamps, titles, week }

with test_tabs

const cy = "/?show=checklists&event=2"
const remark = "Added after this event"

// Cy was on February 18. Its Cake would have been due on the 16th, and its Report is due on
// March 4.
fn open_after_adding() -> BrowserTab {
  var series = plain([])
  _ = series.add_event(day("2027-02-18"), "Cy")
  tab = open_with(series, week)
  add_to_master(tab, "Cake", 2)
  add_to_master(tab, "Report", -14)
  tab.visit(cy)
  tab
}

fn progress(tab: BrowserTab) -> List<Text> { tab.texts(css("#card-2 small span")) }

test "a past event lists a new task that's already too late for it, as added after it" {
  set_time_limit(120s)
  tab = open_after_adding()
  expect progress(tab) == ["0 of 1 done"] and titles(tab) == ["Cake", "Report"]
  expect tab.texts(css(".remark")) == ["2 days before the event", remark, "14 days after the event"]

  tab.click("Week")
  expect titles(tab) == ["Report"] and not tab.is_visible("Overdue")
  expect tab.texts(css(".day:has(.task) h2")) == ["Thu Mar 4"]

  // The dots are Cy's Report, Ada's two tasks and Bo's two.
  tab.click("Dates")
  tab.click("Earlier months")
  expect tab.texts(css(".day:has(i)")) == ["4", "16", "1", "13", "29"]

  tab.click("More")
  tab.click("Export to a calendar")
  exported = tab.downloads()[0].text()
  expect exported.contains("Report (Cy)") and not exported.contains("Cake (Cy)")
}

test "a tick or a date set by hand makes a task ordinary, even once that's taken off" {
  set_time_limit(120s)
  tab = open_after_adding()
  if each(true, false) {
    tab.click("Cake")
    expect progress(tab) == ["1 of 2 done"] and not tab.is_visible(remark)
    tab.click("Cake")
  } else {
    fixture.set_date(tab, "Cake", "2027-03-02")
    expect progress(tab) == ["0 of 2 done"] and not tab.is_visible(remark)
    tab.click("Change Cake")
    tab.click("Calculated: Tue Feb 16")
    tab.click("Save")
  }

  expect progress(tab) == ["0 of 2 done", "1 late"]
}

test "another date for the event makes its tasks ordinary, but another name doesn't" {
  set_time_limit(120s)
  tab = open_after_adding()
  tab.click("Change event")
  tab.type("Name", "Cyrus")
  tab.click("Save")
  expect tab.is_visible(remark)
  tab.click("Change event")
  tab.type("Date", "2027-03-25")
  tab.click("Save")
  expect tab.texts(css(".task.open .title")) == ["Cake", "Report"] and not tab.is_visible(remark)
  expect stamps(tab) == ["Tue Mar 23", "Thu Apr 8"]
}

test "a task that was added after the event leaves the checklist when it leaves the master" {
  set_time_limit(120s)
  tab = open_after_adding()
  remove_from_master(tab, "Cake")
  tab.visit(cy)
  expect titles(tab) == ["Report"]
}

// The master is empty, and the only event is Cy, on February 25.
fn open_cy() -> BrowserTab {
  var series = Series("Evenings")
  _ = series.add_event(day("2027-02-25"), "Cy")
  open_with(series, week)
}

fn add_pay_and_invoice(tab: BrowserTab, invoice_lead: Int) {
  add_to_master(tab, "Pay", 7)
  tab.click("Add a task")
  tab.type("Task", "Invoice")
  tab.type("Days", "{invoice_lead}")
  tab.type("Hangs from", "Pay")
  tab.click("Save")
  tab.click("Checklists")
  expect added_after_titles(tab) == ["Pay", "Invoice"]
}

fn retime_pay(tab: BrowserTab, days: Int, side: Str) {
  tab.click("Master")
  tab.click(css(".outline .title", text: "Pay"))
  tab.type("Days", "{days}")
  tab.type("Before or after", side)
  tab.click("Save")
  tab.click("Checklists")
}

fn added_after_titles(tab: BrowserTab) -> List<Text> { tab.texts(css(".task.added_after .title")) }

fn card(tab: BrowserTab) -> List<Text> { tab.texts(css("#card-0 small span")) }

fn open_with_pay_corrected() -> BrowserTab {
  tab = open_cy()
  add_pay_and_invoice(tab, 5)
  retime_pay(tab, 7, "after")
  tab
}

test "a new timing that puts a task today or later makes it ordinary, but not its earlier subtask" {
  set_time_limit(120s)
  tab = open_with_pay_corrected()
  expect stamps(tab) == ["Thu Mar 4", "Sat Feb 27"] and added_after_titles(tab) == ["Invoice"]
  expect card(tab) == ["0 of 1 done"]
  tab.click("Week")
  expect tab.texts(css(".day:has(.task) :is(h2, .title)")) == ["Thu Mar 4", "Pay"]
  fixture.choose(tab, "Export to a calendar")
  exported = tab.downloads()[0].text()
  expect exported.contains("Pay (Cy)") and not exported.contains("Invoice (Cy)")

  tab.click("Checklists")
  tab.click("Undo")
  expect stamps(tab)[0] == "Thu Feb 18" and added_after_titles(tab) == ["Pay", "Invoice"]
}

test "a task that has become ordinary stays so, when its day has passed or its deadline moves back" {
  set_time_limit(120s)
  tab = open_with_pay_corrected()
  tab.close()
  wait(96h)
  later = open_tab("/?show=checklists")
  expect later.texts(css(".remark.late")) == ["1 day late"]
  retime_pay(later, 7, "before")
  expect later.texts(css(".remark.late")) == ["15 days late"]
    and added_after_titles(later) == ["Invoice"]
}

test "a new timing that leaves a task before today doesn't make it ordinary" {
  set_time_limit(120s)
  tab = open_cy()
  add_pay_and_invoice(tab, 5)
  retime_pay(tab, 3, "after")
  expect stamps(tab)[0] == "Sun Feb 28" and added_after_titles(tab) == ["Pay", "Invoice"]
}

test "dating its parent by hand can make a subtask ordinary" {
  set_time_limit(120s)
  tab = open_cy()
  add_pay_and_invoice(tab, 2)
  fixture.set_date(tab, "Pay", "2027-03-05")
  expect stamps(tab) == ["Fri Mar 5", "Wed Mar 3"] and added_after_titles(tab).is_empty()
  expect card(tab) == ["0 of 2 done"]
}

test "reopening a day can make a task ordinary" {
  set_time_limit(120s)
  tab = open_cy()
  tab.click("Dates")
  tab.click("Closed every Monday")
  add_to_master(tab, "Pay", -4)
  tab.click("Checklists")
  expect stamps(tab) == ["Sun Feb 28"] and added_after_titles(tab) == ["Pay"]
  tab.click("Dates")
  tab.click("Closed every Monday")
  tab.click("Checklists")
  expect stamps(tab) == ["Mon Mar 1"] and tab.texts(css(".task.open .title")) == ["Pay"]
}

// An earlier version left Pay as added after the event, though it's due on March 4.
fn saved_with_pay_added_after() -> Series {
  var series = Series("Evenings")
  _ = series.add_event(day("2027-02-25"), "Cy")
  pay = series.change_master(:add(none, "Pay", 7, helpers.today))
  _ = series.change_master(:revise(pay, "Pay", -7))
  series
}

test "a task that was saved as added after waits until it next moves, and a backup gives it back" {
  set_time_limit(120s)
  tab = open_with(saved_with_pay_added_after(), week)
  add_to_master(tab, "Report", -14)
  tab.click("Dates")
  tab.click("Closed every Monday")
  tab.click("Checklists")
  tab.click("Change Pay")
  tab.type("Note", "By check")
  tab.click("Save")
  expect added_after_titles(tab) == ["Pay"]
  retime_pay(tab, 6, "after")
  expect added_after_titles(tab).is_empty()

  fixture.restore(tab, json.encode(saved_with_pay_added_after()).bytes)
  expect stamps(tab) == ["Thu Mar 4"] and added_after_titles(tab) == ["Pay"]
}

test "adding from a backup makes a task ordinary only if the closed days here move it" {
  set_time_limit(120s)
  var mine = Series("Mine")
  is_moved = each(false, true)
  mine.closed.close_weekday(if is_moved { 4 } else { 5 })
  tab = open_with(mine, "/?show=checklists")
  fixture.add_from(tab, json.encode(saved_with_pay_added_after()))
  fixture.open_series(tab, "Evenings")
  expect stamps(tab) == [if is_moved { "Wed Mar 3" } else { "Thu Mar 4" }]
  expect tab.is_visible(remark) == not is_moved
}
