// What the page shows when one task replaces another of its name.
import test_tabs { BrowserTab, css }
import ../rules/event { Mark }
import ../rules/helpers { day, today }
import ./fixture {
  ada, add_to_master, bo, edit_in_master, open_with, plain, remove_from_master, set_date, stamps,
  titles,
}

with test_tabs

fn open_posters_and_flyers() -> BrowserTab {
  open_with(plain([("Posters", 3), ("Flyers", 10)]), ada)
}

fn set_note(tab: BrowserTab, title: Str, note: Str) {
  tab.click("Change {title}")
  tab.type("Note", note)
  tab.click("Save")
}

fn rename_flyers(tab: BrowserTab) {
  edit_in_master(tab, "Flyers")
  tab.type("Task", "Posters")
  tab.click("Save")
}

test "a tick on one task and a note on its replacement end up on one task" {
  set_time_limit(120s)
  tab = open_posters_and_flyers()
  tab.click("Posters")
  set_note(tab, "Flyers", "A3")
  remove_from_master(tab, "Posters")
  rename_flyers(tab)

  tab.visit(ada)
  expect titles(tab) == ["Posters"] and stamps(tab) == ["Mon Mar 15"]
  expect tab.is_checked("Posters") and tab.texts(css(".remark.note")) == ["A3"]
  expect tab.texts(css(".event-card small span")) == ["1 of 1 done", "0 of 1 done"]
  tab.visit(bo)
  expect titles(tab) == ["Posters"] and stamps(tab) == ["Mon Apr 5"]
  expect not tab.is_checked("Posters")
}

test "of two ticks the replacement's deadline stands, and its note comes first" {
  set_time_limit(120s)
  (old_note, combined) = each(("Red", "A3\nRed"), ("A3", "A3"))
  tab = open_posters_and_flyers()
  for title in ["Posters", "Flyers"] { tab.click(title) }
  set_note(tab, "Posters", old_note)
  set_note(tab, "Flyers", "A3")
  remove_from_master(tab, "Posters")
  rename_flyers(tab)

  tab.visit(ada)
  expect titles(tab) == ["Posters"] and stamps(tab) == ["Mon Mar 8"] and tab.is_checked("Posters")
  tab.click("Change Posters")
  expect tab.value("Note") == combined
}

test "two dates set by hand have to agree before their tasks can become one" {
  set_time_limit(120s)
  tab = open_posters_and_flyers()
  set_date(tab, "Posters", "2027-03-10")
  set_date(tab, "Flyers", "2027-03-11")
  remove_from_master(tab, "Posters")
  saved = fixture.saved_text(tab)
  rename_flyers(tab)
  expect fixture.saved_text(tab) == saved
  for name in ["Ada", "“Posters”"] { expect tab.has_text(css("dialog .alert"), name) }
  tab.click("Cancel")
  tab.click("Checklists")
  expect titles(tab) == ["Posters", "Flyers"] and stamps(tab) == ["Wed Mar 10", "Thu Mar 11"]

  set_date(tab, "Flyers", "2027-03-10")
  rename_flyers(tab)
  tab.visit(ada)
  expect titles(tab) == ["Posters"] and stamps(tab) == ["Wed Mar 10"]
  expect tab.is_visible("Date set by hand")
}

test "a drag that's refused for one event changes no other, even while nothing can be saved" {
  set_time_limit(120s)
  var series = plain([("Posters", 3), ("Publicity", 10)])
  kept = series.change_master(:add(1, "Posters", 1, today))
  series.tick(0, kept)
  series.set_mark(1, kept, Mark { date_by_hand: day("2027-04-01") })
  series.set_mark(1, 0, Mark { date_by_hand: day("2027-04-02") })
  _ = series.change_master(:remove(kept))

  tab = open_with(series, fixture.master)
  tab.set_storage_full(each(false, true))
  tab.click("More")
  tab.click("Rename the series…")
  tab.type("Name", "Poetry")
  tab.click("Save")
  saved = fixture.saved_text(tab)
  tab.drag(css(".outline .title", text: "Posters"), css(".outline .title", text: "Publicity"))
  expect tab.is_visible(
    "Two tasks would become one “Posters”, but Bo (Apr 15, 2027) has a different date set by hand "
      + "for each. Change one of those dates first."
  )
  expect fixture.saved_text(tab) == saved
  tab.click("Checklists")
  expect titles(tab) == ["Posters", "Publicity", "Posters"]
  expect stamps(tab) == ["Mon Mar 15", "Mon Mar 8", "Sun Mar 7"]
}

fn open_with_own_banner() -> BrowserTab {
  var series = plain([])
  banner = series.add_one_off(1, none, "Banner", 20)
  _ = series.add_one_off(1, banner, "Proof", 2)
  open_with(series, bo)
}

test "an event keeps its one-off task's deadline when the master gains that task" {
  set_time_limit(120s)
  tab = open_with_own_banner()
  add_to_master(tab, "Banner", 2)
  tab.visit(bo)
  expect titles(tab) == ["Banner", "Proof"] and stamps(tab) == ["Fri Mar 26", "Wed Mar 24"]
  expect tab.texts(css(".remark.by-hand")) == ["Date set by hand", "This event only"]
  tab.visit(ada)
  expect stamps(tab) == ["Tue Mar 16"] and not tab.is_visible("Date set by hand")

  remove_from_master(tab, "Banner")
  tab.visit(bo)
  expect titles(tab) == ["Banner", "Proof"] and stamps(tab) == ["Fri Mar 26", "Wed Mar 24"]
}

test "a deadline that the master agrees with stays calculated" {
  set_time_limit(120s)
  tab = open_with_own_banner()
  add_to_master(tab, "Banner", 20)
  tab.visit(bo)
  expect stamps(tab) == ["Fri Mar 26", "Wed Mar 24"] and not tab.is_visible("Date set by hand")
}

test "under another parent a name is another task, and the old one says where it was" {
  set_time_limit(120s)
  var series = plain([("Publicity", 10)])
  _ = series.change_master(:add(0, "Posters", 3, today))
  tab = open_with(series, ada)
  tab.click("Posters")
  remove_from_master(tab, "Publicity")
  add_to_master(tab, "Posters", 3)

  tab.visit(ada)
  expect titles(tab) == ["Posters", "Posters"] and stamps(tab) == ["Fri Mar 5", "Mon Mar 15"]
  expect tab.texts(css(".task.done .remark"))
    == ["Done", "Was under “Publicity”", "No longer in the master"]
  expect tab.texts(css(".task.open .remark")) == ["3 days before the event"]
  tab.visit(bo)
  expect titles(tab) == ["Posters"] and stamps(tab) == ["Mon Apr 12"]
}
