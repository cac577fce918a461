// Tries each button that takes something away against each kind of work that another tab can save
// while its form is open. It has to be refused just where that work would be lost.
import json
import test_tabs { BrowserTab, css }
import ../rules/event { Mark }
import ../rules/helpers { day, today }
import ../rules/library { Library }
import ../rules/outline { TaskId }
import ../rules/series { Series }
import ../words
import ./fixture { ada, choose, saved_library }

with test_tabs

// Posters and its Design are in the master. Banner and its Rope are Ada's own. Cake has left the
// master, and Ada's note keeps it.
const posters = 1
const design = 2
const banner = 4
const rope = 5
const cake = 6

fn sample() -> Series {
  var series = fixture.evenings()
  (series.id, series.is_example) = ("evenings", true)
  _ = series.add_one_off(0, none, "Banner", 1)
  _ = series.add_one_off(0, banner, "Rope", 1)
  _ = series.change_master(:add(none, "Cake", 1, today))
  series.set_mark(0, cake, Mark { note: "Lemon" })
  _ = series.change_master(:remove(cake))
  series
}

table Button  | label: Str {
  one_off     | "Remove"
  left_master | "Remove"
  master_task | "Remove"
  event       | "Delete"
  series      | "Delete"
  example     | "Start"
}

fn open_form(tab: BrowserTab, button: Button) {
  match button {
    :one_off => tab.click("Change Banner")
    :left_master => tab.click("Change Cake")
    :master_task => fixture.edit_in_master(tab, "Posters")
    :event => tab.click("Change event")
    :series => choose(tab, "Delete the series…")
    :example => tab.click("Start my own")
  }
}

type Work = tick | date | skip | note | timing | subtask

const new_lead = 33

fn do_work(edit series: Series, work: Work, id: TaskId) {
  row = series.row(0, id)
  is_own = row.task.scope != :master
  match work {
    :tick => series.tick(0, id)
    :date => series.set_mark(0, id, Mark { ..row.mark, date_by_hand: day("2027-03-10") })
    :skip => series.set_mark(0, id, Mark { ..row.mark, is_skipped: true })
    :note => series.set_mark(0, id, Mark { ..row.mark, note: "New" })
    :timing if is_own => _ = series.revise_one_off(0, id, row.task.title, new_lead)
    :timing => _ = series.change_master(:revise(id, row.task.title, new_lead))
    :subtask if is_own => _ = series.add_one_off(0, id, "New", new_lead)
    :subtask => _ = series.change_master(:add(id, "New", new_lead, today))
  }
}

// Whether some checklist still shows it.
fn has_work(library: Library) -> Bool {
  series = library.series.get("evenings") else return false
  series.events.values().flat_map(event => series.rows(event)).any(row => {
    row.task.lead == new_lead or (not row.mark.is_blank() and row.mark != Mark { note: "Lemon" })
  })
}

fn try_each_kind_of_work(button: Button, id: TaskId) {
  work = Work.all[each(0..Work.all.size)]
  if id == cake and work is :timing | :subtask { return }
  var library = Library(sample())
  if button != :example { library.start("other", "Other") }
  tab = fixture.open_library(library, ada)
  open_form(tab, button)

  // Half the time, the tab is frozen.
  library.change("evenings", today, "", it => do_work(edit it, work, id))
  is_heard = (Int(work) + id) % 2 == 0
  tab.store(:unsent, "library", json.encode(library), is_heard: is_heard)
  tab.click(button.label)
  expect has_work(saved_library(tab))
  is_refused = saved_library(tab) == library
  expect fixture.problems(tab) == if is_refused { [words.refused(:changed_elsewhere)] } else { [] }
  if not is_refused { return }

  // The refusal was needed, and the button works once the form has been opened again.
  tab.click("Cancel")
  open_form(tab, button)
  tab.click(button.label)
  expect not has_work(saved_library(tab))
}

test "Remove on a checklist erases nothing that another tab has saved since its form opened" {
  set_time_limit(120s)
  try_each_kind_of_work(each(Button.one_off, Button.left_master), each(design, banner, rope, cake))
}

test "nor does Remove in the master" {
  set_time_limit(300s)
  try_each_kind_of_work(:master_task, each(posters, design))
}

test "nor does deleting an event" {
  set_time_limit(120s)
  try_each_kind_of_work(:event, each(design, rope, cake))
}

test "nor does deleting a series" {
  set_time_limit(120s)
  try_each_kind_of_work(:series, each(design, rope))
}

test "nor does replacing the example" {
  set_time_limit(120s)
  try_each_kind_of_work(:example, each(design, rope))
}

test "nor does restoring a backup" {
  set_time_limit(120s)
  backup = Library(sample())
  tab = fixture.open_library(backup, ada)
  tab.add_file("backup.json", "application/json", json.encode(backup).bytes)
  choose(tab, "Restore a backup…")
  var library = copy backup
  library.change("evenings", today, "", it => do_work(edit it, :note, banner))
  tab.store(:unsent, "library", json.encode(library), is_heard: each(true, false))
  tab.drop_files(css(".drop-zone"), ["backup.json"])
  expect saved_library(tab) == library
  expect fixture.problems(tab) == [words.refused(:changed_elsewhere)]

  tab.click("Cancel")
  choose(tab, "Restore a backup…")
  tab.drop_files(css(".drop-zone"), ["backup.json"])
  expect saved_library(tab) == backup
}
