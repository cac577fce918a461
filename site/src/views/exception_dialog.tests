import test_tabs { BrowserTab, css }
import ../rules/helpers
import ./fixture { ada, bo, open_sample, set_date, stamps, titles, week }

with test_tabs

test "a date set by hand moves its subtasks, in that event alone, until it's taken back" {
  tab = open_sample(ada)
  set_date(tab, "Posters", "2027-03-10")
  expect stamps(tab) == ["Sat Mar 6", "Wed Mar 10", "Fri Mar 5", "Thu Mar 18"]
  expect tab.texts(css(".remark.late")) == ["Due after “Publicity”"]
  tab.visit(bo)
  expect stamps(tab) == ["Mon Mar 15", "Fri Mar 12", "Sat Mar 6", "Thu Mar 25"]

  tab.visit(ada)
  tab.click("Change Posters")
  tab.click("Calculated: Wed Mar 3")
  tab.click("Save")
  expect stamps(tab) == ["Sat Mar 6", "Wed Mar 3", "Fri Feb 26", "Thu Mar 18"]
}

test "a date set by hand may be a closed day, with a warning" {
  tab = open_sample(ada)
  set_date(tab, "Chairs", "2027-03-14")
  expect stamps(tab).last() == "Sun Mar 14" and tab.is_visible("That's a closed day")
}

test "a blank or half-typed date is refused, and Cancel changes nothing" {
  tab = open_sample(ada)
  for date in ["", "1927-03-10"] {
    set_date(tab, "Posters", date)
    expect tab.is_visible("Enter a date from 2000 to 2199.")
    tab.click("Cancel")
  }

  // The field itself stops a half-typed year, so the form isn't sent.
  set_date(tab, "Posters", "0027-03-10")
  tab.click("Cancel")
  expect tab.is_disabled("Undo")
}

test "saving just a note doesn't pin the date, or lose the tick" {
  tab = open_sample(ada)
  tab.click("Design")
  for title in ["Design", "Posters"] {
    tab.click("Change {title}")
    tab.type("Note", " Ask Sam ")
    tab.click("Save")
  }

  expect tab.texts(css(".remark.note")) == ["Ask Sam", "Ask Sam"]
  expect tab.is_checked("Design") and tab.count(css(".remark.by-hand")) == 0
}

test "a task that isn't needed leaves the week and the count, with its subtasks" {
  tab = open_sample(week)
  tab.click("Change Posters, for Ada")
  tab.click("Not needed this time")
  tab.click("Save")
  expect titles(tab) == ["Publicity", "Design"]
  expect tab.texts(css(".event-card small span")) == ["0 of 2 done", "0 of 4 done"]
  tab.visit(ada)
  expect tab.texts(css(".skipped .title")) == ["Posters", "Design"]
}

test "adding a note keeps a date that was set by hand, and a skip" {
  tab = open_sample(ada)
  set_date(tab, "Chairs", "2027-03-16")
  tab.click("Change Chairs")
  tab.click("Not needed this time")
  tab.click("Save")
  tab.click("Change Chairs")
  tab.type("Note", "Standing room")
  tab.click("Save")
  expect stamps(tab).last() == "Tue Mar 16" and tab.texts(css(".skipped .title")) == ["Chairs"]
}

test "saving a form as it opened is no change, so it leaves Redo alone" {
  tab = open_sample(ada)
  tab.click("Chairs")
  tab.click("Undo")
  tab.click("Change Posters")
  tab.click("Save")
  expect tab.is_disabled("Undo") and tab.is_enabled("Redo")
}

type Part = tick | date | skip | note

fn with_part(mark: Mark, part: Part) -> Mark {
  match part {
    :tick => Mark { ..mark, ticked_for: helpers.day("2027-03-03") }
    :date => Mark { ..mark, date_by_hand: helpers.day("2027-03-03") }
    :skip => Mark { ..mark, is_skipped: true }
    :note => Mark { ..mark, note: "Blue" }
  }
}

fn take_off(tab: BrowserTab, part: Part) {
  if part == :tick { return tab.click("Posters") }
  tab.click("Change Posters")
  if part == :date { tab.click("Calculated: Wed Mar 3") }
  if part == :skip { tab.click("Not needed this time") }
  if part == :note { tab.type("Note", "") }
  tab.click("Save")
}

test "the page says that a task has gone just when the last thing that kept it is taken off" {
  set_time_limit(120s)
  (part, has_note, is_removed) =
    (each(Part.tick, Part.date, Part.skip, Part.note), each(false, true), each(true, false))
  var series = fixture.sample_series()
  series.set_mark(0, 1, with_part(if has_note { Mark { note: "Blue" } } else { Mark {} }, part))
  if is_removed { _ = series.change_master(:remove(1)) }
  tab = fixture.open_with(series, ada)
  take_off(tab, part)
  expect tab.is_visible("“Posters” has gone, since it's no longer in the master.")
    == not titles(tab).has("Posters")
}
