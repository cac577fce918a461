import test_tabs { css }
import ../rules/helpers { today }
import ./fixture {
  ada, add_one_off, bo, edit_in_master, master, open_sample, set_date, stamps, titles,
}

with test_tabs

test "a new timing flows around a tick and a date set by hand, as the preview says" {
  set_time_limit(120s)
  tab = open_sample(ada)
  tab.click("Posters")
  tab.visit(bo)
  set_date(tab, "Design", "2027-03-02")

  edit_in_master(tab, "Posters")
  tab.type("Days", "5")
  expect tab.texts(css(".preview span"))
    == ["Done, so it stays on Wed Mar 3", "Fri Mar 12 → Wed Mar 10"]
  tab.click("Save")
  edit_in_master(tab, "Design")
  tab.type("Days", "1")
  expect tab.texts(css(".preview span"))
    == ["Fri Feb 26 → Tue Mar 2", "Set by hand, so it stays on Tue Mar 2"]
  tab.click("Save")

  tab.visit(ada)
  expect stamps(tab) == ["Sat Mar 6", "Wed Mar 3", "Tue Mar 2", "Thu Mar 18"]
  expect tab.is_checked("Posters")
  tab.visit(bo)
  expect stamps(tab) == ["Mon Mar 15", "Wed Mar 10", "Tue Mar 2", "Thu Mar 25"]
}

test "several tasks can be added in a row, and each appears once in every event" {
  tab = open_sample(master)
  tab.hover(css(".title", text: "Chairs"))
  tab.click("Add a subtask to Chairs")
  tab.type("Task", "Borrow")
  tab.click("Save and add another")
  tab.type("Task", "Return")
  tab.type("Days", "1")
  tab.type("Before or after", "after")
  tab.press_in("Task", "enter")
  expect tab.texts(css(".outline .title"))[3..] == ["Chairs", "Borrow", "Return"]
  tab.visit(bo)
  expect titles(tab) == ["Publicity", "Posters", "Design", "Chairs", "Borrow", "Return"]
  expect stamps(tab)[4..] == ["Thu Mar 18", "Fri Mar 26"]
}

test "a removed task stays where it was ticked, and leaves everywhere else" {
  tab = open_sample(ada)
  tab.click("Design")
  edit_in_master(tab, "Publicity")
  tab.click("Remove")
  expect tab.texts(css(".outline .title")) == ["Chairs"]
  tab.visit(ada)
  expect titles(tab) == ["Design", "Chairs"] and tab.is_checked("Design")
  expect tab.is_visible("No longer in the master")
  tab.visit(bo)
  expect titles(tab) == ["Chairs"]
}

test "a task can hang from another, but its own branch isn't offered" {
  tab = open_sample(master)
  edit_in_master(tab, "Posters")
  expect tab.texts(css("[aria-label='Hangs from'] option")) == ["the event", "Publicity", "Chairs"]
  tab.type("Hangs from", "the event")
  tab.click("Save")
  expect tab.texts(css(".stamp")) == ["10 days out", "On the day", "3 days out", "8 days out"]
}

test "a task needs a title of its own and a sensible timing" {
  tab = open_sample(master)
  tab.click("Add a task")
  for (title, count, problem) in [
    (" ", "1", "Give the task a name."),
    ("chairs", "1", "There's already a task with that name in the same place."),
    ("Cake", "", "Enter a whole number of days, from 0 to 365."),
    ("Cake", "366", "Enter a whole number of days, from 0 to 365."),
    ("Cake", "-1", "Enter a whole number of days, from 0 to 365."),
  ] {
    tab.type("Task", title)
    tab.type("Days", count)
    tab.click("Save")
    expect tab.texts(css("dialog .alert")) == [problem]
  }

  tab.press("escape")
  expect tab.count(css(".outline .title")) == 4
}

test "a one-off task stays in its own event, until it's added to the master" {
  tab = open_sample(ada)
  add_one_off(tab, "Banner", 2, parent: "Publicity")
  expect titles(tab)[3] == "Banner" and stamps(tab)[3] == "Thu Mar 4"
  expect tab.is_visible("This event only")
  expect tab.texts(css(".event-card small span")) == ["0 of 5 done", "1 late", "0 of 4 done"]

  tab.click("Banner")
  tab.click("Change Banner")
  tab.type("Note", "Red")
  tab.click("Name and timing…")
  tab.click("Add to the master")
  expect tab.is_checked("Banner")
    and tab.is_visible("Red")
    and not tab.is_visible("This event only")
  tab.visit(bo)
  expect titles(tab) == ["Publicity", "Posters", "Design", "Banner", "Chairs"]
}

test "a one-off task can be retimed and removed" {
  tab = open_sample(ada)
  add_one_off(tab, "Banner", 2, parent: "Publicity")
  tab.click("Change Banner")
  tab.click("Name and timing…")
  tab.type("Days", "4")
  tab.click("Save")
  expect stamps(tab)[3] == "Tue Mar 2"
  tab.click("Change Banner")
  tab.click("Remove")
  expect titles(tab) == ["Publicity", "Posters", "Design", "Chairs"]
}

test "unticking a task that has left the master says where it went" {
  tab = open_sample(ada)
  tab.click("Chairs")
  edit_in_master(tab, "Chairs")
  tab.click("Remove")
  tab.visit(ada)
  tab.click("Chairs")
  expect titles(tab).size == 3
  expect tab.is_visible("“Chairs” has gone, since it's no longer in the master.")
  tab.click("Undo that")
  expect tab.is_checked("Chairs")
}

test "renaming a task that comes after its parent leaves it after" {
  var series = fixture.sample_series()
  _ = series.change_master(:add(none, "Thanks", -2, today))
  tab = fixture.open_with(series, master)
  edit_in_master(tab, "Thanks")
  tab.type("Task", "Send a card")
  tab.click("Save")
  expect tab.texts(css(".outline .words")).last() == "Send a card 2 days after the event"
}

test "a task that was a one-off in two events is listed once in each, with its tick" {
  tab = open_sample(bo)
  add_one_off(tab, "Banner", 2, parent: "Publicity")
  tab.click("Banner")
  tab.visit(ada)
  add_one_off(tab, "Banner", 2, parent: "Publicity")
  tab.click("Change Banner")
  tab.click("Name and timing…")
  tab.click("Add to the master")
  expect not tab.is_checked("Banner")
  tab.visit(bo)
  expect titles(tab) == ["Publicity", "Posters", "Design", "Banner", "Chairs"]
  expect tab.is_checked("Banner") and stamps(tab)[3] == "Sat Mar 13"
}

test "a new one-off task leaves its parent's tick where it is" {
  tab = fixture.open_with(fixture.plain([("Posters", 3)]), ada)
  tab.click("Posters")
  add_one_off(tab, "Proof", 2, parent: "Posters")
  expect titles(tab) == ["Posters", "Proof"] and stamps(tab) == ["Mon Mar 15", "Sat Mar 13"]
  expect tab.is_checked("Posters") and tab.texts(css(".task.open .title")) == ["Proof"]
}
