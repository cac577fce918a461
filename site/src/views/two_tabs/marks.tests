// The form for a task's date, skip and note, while another tab marks or removes that task.
import test_tabs { css, open_tab }
import ../../rules/event { Mark }
import ../../rules/helpers { today }
import ../fixture {
  ada, add_one_off, as_saved, open_sample, save_elsewhere, saved_text, set_date, stamps, titles,
  week,
}

with test_tabs

test "an open dialog keeps a tick that another tab has made meanwhile" {
  tab = open_sample(ada)
  tab.click("Change Posters")
  tab.type("Note", "Blue")
  open_tab(ada).click("Posters")
  tab.click("Save")
  expect tab.is_checked("Posters") and tab.is_visible("Blue")
}

test "saving a note doesn't erase a date that another tab has set meanwhile" {
  tab = open_sample(ada)
  tab.click("Change Posters")
  tab.type("Note", "Blue")
  set_date(open_tab(ada), "Posters", "2027-03-10")
  tab.click("Save")
  expect stamps(tab)[1] == "Wed Mar 10"
}

test "Remove doesn't erase a tick, if another tab has put the task in the master" {
  var series = fixture.sample_series()
  banner = series.add_one_off(0, none, "Banner", 1)
  series.tick(0, banner)
  tab = fixture.open_with(series, ada)
  tab.click("Change Banner")
  _ = series.change_master(:promote(banner, today))
  save_elsewhere(tab, as_saved(series), is_heard: false)
  tab.click("Remove")
  expect tab.is_checked("Banner")
}

test "a note that's being typed outlasts its task's removal in another tab" {
  set_time_limit(120s)
  tab = fixture.open_with(fixture.plain([("Posters", 3)]), ada)
  tab.click("Change Posters")
  tab.type("Note", "Ask the printer")
  fixture.remove_from_master(open_tab(ada), "Posters")
  expect tab.count(css("dialog[open]")) == 1 and tab.value("Note") == "Ask the printer"

  saved = saved_text(tab)
  tab.click("Save")
  expect tab.texts(css("dialog .alert")) == ["That task is no longer there."]
  expect tab.value("Note") == "Ask the printer" and saved_text(tab) == saved
}

test "a note that's being typed is kept if the tab only learns of its task's removal as it saves" {
  tab = open_sample(week)
  tab.click("Change Posters, for Ada")
  tab.type("Note", "Blue")
  var series = fixture.sample_series()
  _ = series.change_master(:remove(1))
  save_elsewhere(tab, as_saved(series), is_heard: false)
  tab.click("Save")
  expect tab.is_visible("That task is no longer there.") and tab.value("Note") == "Blue"
}

test "a note that's being typed can be saved if its task comes back, but not if another gets its id" {
  (tab, other) = (open_sample(ada), open_tab(ada))
  add_one_off(other, "Banner", 7)
  tab.click("Change Banner")
  tab.type("Note", "Blue")
  other.click("Undo")
  is_back = each(true, false)
  if is_back { other.click("Redo") } else { add_one_off(other, "Cake", 7) }
  tab.click("Save")
  expect tab.is_visible("That task is no longer there.") == not is_back
  expect other.is_visible("Blue") == is_back
}

const changed_elsewhere =
  "This has been changed in another tab. Open it again to see how it stands."

test "Remove is refused as Save is, until the form has shown another tab's date and note" {
  (tab, other) = fixture.open_ada_twice()
  add_one_off(tab, "Banner", 7)
  tab.click("Change Banner")
  other.click("Change Banner")
  other.type("Date", "2027-03-10")
  other.type("Note", "Order no. 4471")
  other.click("Save")
  tab.click("Remove")
  expect fixture.problems(tab) == [changed_elsewhere]
  expect stamps(other)[2] == "Wed Mar 10" and other.is_visible("Order no. 4471")

  tab.click("Cancel")
  tab.click("Change Banner")
  tab.click("Remove")
  expect titles(other) == ["Publicity", "Posters"]
}

test "Remove is refused for another tab's tick, which Save keeps" {
  (tab, other) = fixture.open_ada_twice()
  add_one_off(tab, "Banner", 7)
  tab.click("Change Banner")
  other.click("Banner")
  tab.click("Remove")
  expect fixture.problems(tab) == [changed_elsewhere]
  tab.click("Save")
  expect tab.count(css("dialog[open]")) == 0 and tab.is_checked("Banner")
}

test "once another tab's tick has hidden the date and the skip, Save stores only the note" {
  (tab, other) = fixture.open_ada_twice()
  tab.click("Change Publicity")
  if each(true, false) { tab.type("Date", "2027-02-20") } else { tab.click("Not needed this time") }
  tab.type("Note", "Radio")
  other.click("Publicity")
  expect tab.is_visible("This is done, so it stays on Thu Mar 4. Untick it to change that.")
  tab.click("Save")
  expect stamps(tab) == ["Thu Mar 4", "Tue Mar 2"] and tab.is_checked("Publicity")
  expect tab.texts(css(".remark")) == ["Done", "Radio", "2 days before “Publicity”"]
  expect tab.texts(css(".event-card small span")) == ["1 of 2 done"]
}

test "whatever was saved, typed and ticked, Save changes just the fields that the form shows" {
  set_time_limit(120s)
  var series = fixture.sample_series()
  saved = each(Mark {}, Mark { date_by_hand: helpers.day("2027-03-03") }, Mark { is_skipped: true })
  series.set_mark(0, 1, saved)
  tab = fixture.open_with(series, ada)
  tab.click("Change Posters")
  var typed = Mark { ..saved, is_skipped: not saved.is_skipped, note: "Radio" }
  match each(0..3) {
    0 => {
      tab.type("Date", "2027-02-20")
      typed.date_by_hand = helpers.day("2027-02-20")
    }
    1 => {
      tab.click("Calculated: Wed Mar 3")
      typed.date_by_hand = none
    }
    else => tab.type("Date", "")
  }

  is_blank = tab.value("Date") == ""
  tab.click("Not needed this time")
  tab.type("Note", "Radio")

  // Another tab ticks the task, and may untick it again.
  series.tick(0, 1)
  save_elsewhere(tab, as_saved(series))
  if not is_blank and each(false, true) {
    series.untick(0, 1)
    save_elsewhere(tab, as_saved(series))
  }

  expected = Mark {
    ticked_for: series.row(0, 1).mark.ticked_for,
    date_by_hand: if tab.is_visible(css("dialog [type=date]")) {
      typed.date_by_hand
    } else {
      saved.date_by_hand
    },
    is_skipped: if tab.is_visible("Not needed this time") {
      typed.is_skipped
    } else {
      saved.is_skipped
    },
    note: typed.note,
  }

  tab.click("Save")
  expect fixture.saved_library(tab).first().row(0, 1).mark == expected
}
