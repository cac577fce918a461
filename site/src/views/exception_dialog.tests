import json
import test_tabs { BrowserTab, css, open_tab }
import ../rules/helpers { today }
import ../rules/library { Library }
import ./fixture { ada, add_one_off, bo, open_evenings, set_date, stamps, titles, week }

with test_tabs

test "a date set by hand moves its subtasks, in that event alone, until it's taken back" {
  tab = open_evenings(ada)
  set_date(tab, "Posters", "2027-03-10")
  expect stamps(tab) == ["Sat Mar 6", "Wed Mar 10", "Fri Mar 5", "Thu Mar 18"]
  expect tab.texts(css(".remark.late")) == ["Due after “Publicity”"]
  tab.visit(bo)
  expect stamps(tab) == ["Mon Mar 15", "Fri Mar 12", "Sat Mar 6", "Thu Mar 25"]

  tab.visit(ada)
  tab.click("Change Posters")
  tab.click("Calculated: Wed Mar 3")
  tab.click("Save")
  expect stamps(tab) == ["Sat Mar 6", "Wed Mar 3", "Fri Feb 26", "Thu Mar 18"]
}

test "a date set by hand may be a closed day, with a warning" {
  tab = open_evenings(ada)
  set_date(tab, "Chairs", "2027-03-14")
  expect stamps(tab).last() == "Sun Mar 14" and tab.is_visible("That's a closed day")
}

test "a blank or half-typed date is refused, and Cancel changes nothing" {
  tab = open_evenings(ada)
  for date in ["", "1927-03-10"] {
    set_date(tab, "Posters", date)
    expect tab.is_visible("Enter a date from 2000 to 2199.")
    tab.click("Cancel")
  }

  // The field itself stops a half-typed year, so the form isn't sent.
  set_date(tab, "Posters", "0027-03-10")
  tab.click("Cancel")
  expect tab.is_disabled("Undo")
}

test "saving just a note doesn't pin the date, or lose the tick" {
  tab = open_evenings(ada)
  tab.click("Design")
  for title in ["Design", "Posters"] {
    tab.click("Change {title}")
    tab.type("Note", " Ask Sam ")
    tab.click("Save")
  }

  expect tab.texts(css(".remark.note")) == ["Ask Sam", "Ask Sam"]
  expect tab.is_checked("Design") and tab.count(css(".remark.by-hand")) == 0
}

test "a task that isn't needed leaves the week and the count, with its subtasks" {
  tab = open_evenings(week)
  tab.click("Change Posters, for Ada")
  tab.click("Not needed this time")
  tab.click("Save")
  expect titles(tab) == ["Publicity", "Design"]
  expect tab.texts(css(".event-card small span")) == ["0 of 2 done", "0 of 4 done"]
  tab.visit(ada)
  expect tab.texts(css(".skipped .title")) == ["Posters", "Design"]
}

test "an open dialog keeps a tick that another tab has made meanwhile" {
  tab = open_evenings(ada)
  tab.click("Change Posters")
  tab.type("Note", "Blue")
  open_tab(ada).click("Posters")
  tab.click("Save")
  expect tab.is_checked("Posters") and tab.is_visible("Blue")
}

test "adding a note keeps a date that was set by hand, and a skip" {
  tab = open_evenings(ada)
  set_date(tab, "Chairs", "2027-03-16")
  tab.click("Change Chairs")
  tab.click("Not needed this time")
  tab.click("Save")
  tab.click("Change Chairs")
  tab.type("Note", "Standing room")
  tab.click("Save")
  expect stamps(tab).last() == "Tue Mar 16" and tab.texts(css(".skipped .title")) == ["Chairs"]
}

test "saving a note doesn't erase a date that another tab has set meanwhile" {
  tab = open_evenings(ada)
  tab.click("Change Posters")
  tab.type("Note", "Blue")
  set_date(open_tab(ada), "Posters", "2027-03-10")
  tab.click("Save")
  expect stamps(tab)[1] == "Wed Mar 10"
}

test "Remove doesn't erase a tick, if another tab has put the task in the master" {
  var series = fixture.evenings()
  banner = series.add_one_off(0, none, "Banner", 1)
  series.tick(0, banner)
  tab = fixture.open_with(series, ada)
  tab.click("Change Banner")
  _ = series.change_master(:promote(banner, today))
  fixture.save_unheard(tab, series)
  tab.click("Remove")
  expect tab.is_checked("Banner")
}

test "saving a form as it opened is no change, so it leaves Redo alone" {
  tab = open_evenings(ada)
  tab.click("Chairs")
  tab.click("Undo")
  tab.click("Change Posters")
  tab.click("Save")
  expect tab.is_disabled("Undo") and tab.is_enabled("Redo")
}

type Part = tick | date | skip | note

fn with_part(mark: Mark, part: Part) -> Mark {
  match part {
    :tick => Mark { ..mark, ticked_for: helpers.day("2027-03-03") }
    :date => Mark { ..mark, date_by_hand: helpers.day("2027-03-03") }
    :skip => Mark { ..mark, is_skipped: true }
    :note => Mark { ..mark, note: "Blue" }
  }
}

fn take_off(tab: BrowserTab, part: Part) {
  if part == :tick { return tab.click("Posters") }
  tab.click("Change Posters")
  if part == :date { tab.click("Calculated: Wed Mar 3") }
  if part == :skip { tab.click("Not needed this time") }
  if part == :note { tab.type("Note", "") }
  tab.click("Save")
}

test "the page says that a task has gone just when the last thing that kept it is taken off" {
  set_time_limit(120s)
  (part, has_note, is_removed) =
    (each(Part.tick, Part.date, Part.skip, Part.note), each(false, true), each(true, false))
  var series = fixture.evenings()
  series.set_mark(0, 1, with_part(if has_note { Mark { note: "Blue" } } else { Mark {} }, part))
  if is_removed { _ = series.change_master(:remove(1)) }
  tab = fixture.open_with(series, ada)
  take_off(tab, part)
  expect tab.is_visible("“Posters” has gone, since it's no longer in the master.")
    == not titles(tab).has("Posters")
}

test "a note that's being typed outlasts its task's removal in another tab" {
  set_time_limit(120s)
  tab = fixture.open_with(fixture.plain([("Posters", 3)]), ada)
  tab.click("Change Posters")
  tab.type("Note", "Ask the printer")
  fixture.remove_from_master(open_tab(ada), "Posters")
  expect tab.count(css("dialog[open]")) == 1 and tab.value("Note") == "Ask the printer"

  saved = tab.stored(:unsent, "library")
  tab.click("Save")
  expect tab.texts(css("dialog .alert")) == ["That task is no longer there."]
  expect tab.value("Note") == "Ask the printer" and tab.stored(:unsent, "library") == saved
}

test "the note is kept if the tab only learns of the removal as it saves" {
  tab = open_evenings(week)
  tab.click("Change Posters, for Ada")
  tab.type("Note", "Blue")
  var series = fixture.evenings()
  _ = series.change_master(:remove(1))
  fixture.save_unheard(tab, series)
  tab.click("Save")
  expect tab.is_visible("That task is no longer there.") and tab.value("Note") == "Blue"
}

test "the note can be saved if its task comes back, but not if another gets its id" {
  (tab, other) = (open_evenings(ada), open_tab(ada))
  add_one_off(other, "Banner", 7)
  tab.click("Change Banner")
  tab.type("Note", "Blue")
  other.click("Undo")
  is_back = each(true, false)
  if is_back { other.click("Redo") } else { add_one_off(other, "Cake", 7) }
  tab.click("Save")
  expect tab.is_visible("That task is no longer there.") == not is_back
  expect other.is_visible("Blue") == is_back
}

const changed_elsewhere =
  "This has been changed in another tab. Open it again to see how it stands."

test "Remove is refused as Save is, until the form has shown another tab's date and note" {
  (tab, other) = fixture.open_ada_twice()
  add_one_off(tab, "Banner", 7)
  tab.click("Change Banner")
  other.click("Change Banner")
  other.type("Date", "2027-03-10")
  other.type("Note", "Order no. 4471")
  other.click("Save")
  tab.click("Remove")
  expect fixture.problems(tab) == [changed_elsewhere]
  expect stamps(other)[2] == "Wed Mar 10" and other.is_visible("Order no. 4471")

  tab.click("Cancel")
  tab.click("Change Banner")
  tab.click("Remove")
  expect titles(other) == ["Publicity", "Posters"]
}

test "Remove is refused for another tab's tick, which Save keeps" {
  (tab, other) = fixture.open_ada_twice()
  add_one_off(tab, "Banner", 7)
  tab.click("Change Banner")
  other.click("Banner")
  tab.click("Remove")
  expect fixture.problems(tab) == [changed_elsewhere]
  tab.click("Save")
  expect tab.count(css("dialog[open]")) == 0 and tab.is_checked("Banner")
}

test "once another tab's tick has hidden the date and the skip, Save stores only the note" {
  (tab, other) = fixture.open_ada_twice()
  tab.click("Change Publicity")
  if each(true, false) { tab.type("Date", "2027-02-20") } else { tab.click("Not needed this time") }
  tab.type("Note", "Radio")
  other.click("Publicity")
  expect tab.is_visible("This is done, so it stays on Thu Mar 4. Untick it to change that.")
  tab.click("Save")
  expect stamps(tab) == ["Thu Mar 4", "Tue Mar 2"] and tab.is_checked("Publicity")
  expect tab.texts(css(".remark")) == ["Done", "Radio", "2 days before “Publicity”"]
  expect tab.texts(css(".event-card small span")) == ["1 of 2 done"]
}

test "whatever was saved, typed and ticked, Save changes just the fields that the form shows" {
  set_time_limit(120s)
  var series = fixture.evenings()
  saved = each(Mark {}, with_part(Mark {}, :date), with_part(Mark {}, :skip))
  series.set_mark(0, 1, saved)
  tab = fixture.open_with(series, ada)
  tab.click("Change Posters")
  var typed = Mark { ..saved, is_skipped: not saved.is_skipped, note: "Radio" }
  match each(0..3) {
    0 => {
      tab.type("Date", "2027-02-20")
      typed.date_by_hand = helpers.day("2027-02-20")
    }
    1 => {
      tab.click("Calculated: Wed Mar 3")
      typed.date_by_hand = none
    }
    else => tab.type("Date", "")
  }

  is_blank = tab.value("Date") == ""
  tab.click("Not needed this time")
  tab.type("Note", "Radio")

  // Another tab ticks the task, and may untick it again.
  series.tick(0, 1)
  tab.store(:unsent, "library", json.encode(Library(series)))
  if not is_blank and each(false, true) {
    series.untick(0, 1)
    tab.store(:unsent, "library", json.encode(Library(series)))
  }

  expected = Mark {
    ticked_for: series.row(0, 1).mark.ticked_for,
    date_by_hand: if tab.is_visible(css("dialog [type=date]")) {
      typed.date_by_hand
    } else {
      saved.date_by_hand
    },
    is_skipped: if tab.is_visible("Not needed this time") {
      typed.is_skipped
    } else {
      saved.is_skipped
    },
    note: typed.note,
  }

  tab.click("Save")
  expect fixture.saved_library(tab).first().row(0, 1).mark == expected
}
