import test_tabs { css }
import ./fixture { ada, add_closure, dates, open_sample, set_date, stamps }

with test_tabs

test "a closure moves calculated deadlines and their subtasks, but not an event or a date set by hand" {
  tab = open_sample(ada)
  set_date(tab, "Design", "2027-03-05")
  tab.visit(dates)
  add_closure(tab, "2027-03-05", last: "2027-03-06")
  add_closure(tab, "2027-03-18")
  expect tab.texts(css(".closures small"))
    == ["Mar 5 to Mar 6, 2027", "Mar 8, 2027", "Mar 18, 2027"]
  expect tab.texts(css(".events small"))[0] == "Thursday, March 18, 2027 · a closed day"
  tab.visit(ada)
  expect stamps(tab) == ["Thu Mar 4", "Mon Mar 1", "Fri Mar 5", "Wed Mar 17"]
}

test "reopening a day lets the deadlines go back" {
  tab = open_sample(dates)
  expect tab.has_text(css(".panel"), "These are the library's, and hold for every series.")
  tab.click("Reopen Mar 8")
  tab.click("Closed every Sunday")
  tab.visit(ada)
  expect stamps(tab) == ["Mon Mar 8", "Fri Mar 5", "Sun Feb 28", "Thu Mar 18"]
}

test "the whole week can't be closed" {
  tab = open_sample(dates)
  for name in ["Monday", "Tuesday", "Wednesday", "Thursday", "Friday", "Saturday"] {
    tab.click("Closed every {name}")
  }

  expect tab.is_visible("At least one day of the week has to stay open.")
  expect tab.count(css(".weekdays [aria-pressed=true]")) == 6
}

test "a closure can't end before it begins, or run for years" {
  tab = open_sample(dates)
  for last in ["2027-03-04", "2072-03-06"] {
    add_closure(tab, "2027-03-05", last: last)
    expect tab.is_visible("The last day has to be within a year after the first.")
    tab.click("Cancel")
  }
}
