// Tries each button that takes something away against each kind of work that another tab can save
// while its form is open. It has to be refused just where that work would be lost.
import json
import test_tabs { css }
import ../../rules/event { Mark }
import ../../rules/helpers { day, today }
import ../../rules/library { Library }
import ../../rules/outline { TaskId }
import ../../rules/series { Series }
import ../../words
import ../fixture { ada, choose, save_elsewhere, saved_library }
import ./forms { Form, open_form }

with test_tabs

// Posters and its Design are in the master. Banner and its Rope are Ada's own. Cake has left the
// master, and Ada's note keeps it.
const posters = 1
const design = 2
const banner = 4
const rope = 5
const cake = 6

fn with_every_kind_of_task() -> Series {
  var series = fixture.sample_series()
  (series.id, series.is_example) = ("sample", true)
  _ = series.add_one_off(0, none, "Banner", 1)
  _ = series.add_one_off(0, banner, "Rope", 1)
  _ = series.change_master(:add(none, "Cake", 1, today))
  series.set_mark(0, cake, Mark { note: "Lemon" })
  _ = series.change_master(:remove(cake))
  series
}

type Work = tick | date | skip | note | timing | subtask

const new_lead = 33

fn do_work(edit series: Series, work: Work, id: TaskId) {
  row = series.row(0, id)
  is_own = row.task.scope != :master
  match work {
    :tick => series.tick(0, id)
    :date => series.set_mark(0, id, Mark { ..row.mark, date_by_hand: day("2027-03-10") })
    :skip => series.set_mark(0, id, Mark { ..row.mark, is_skipped: true })
    :note => series.set_mark(0, id, Mark { ..row.mark, note: "New" })
    :timing if is_own => _ = series.revise_one_off(0, id, row.task.title, new_lead)
    :timing => _ = series.change_master(:revise(id, row.task.title, new_lead))
    :subtask if is_own => _ = series.add_one_off(0, id, "New", new_lead)
    :subtask => _ = series.change_master(:add(id, "New", new_lead, today))
  }
}

// Whether some checklist still shows it.
fn has_work(library: Library) -> Bool {
  series = library.series.get("sample") else return false
  series.events.values().flat_map(event => series.rows(event)).any(row => {
    row.task.lead == new_lead or (not row.mark.is_blank() and row.mark != Mark { note: "Lemon" })
  })
}

// The form is opened on `task`, and the work is done on the task `id`.
fn try_each_kind_of_work(form: Form, button: Str, id: TaskId, task: Str = "") {
  work = Work.all[each(0..Work.all.size)]
  if id == cake and work is :timing | :subtask { return }
  var library = Library(with_every_kind_of_task())
  if form != :replace_example { library.start("other", "Other") }
  tab = fixture.open_library(library, ada)
  open_form(tab, form, task: task)

  // Half the time, the tab is frozen.
  library.change("sample", today, "", it => do_work(edit it, work, id))
  is_heard = (Int(work) + id) % 2 == 0
  save_elsewhere(tab, json.encode(library), is_heard: is_heard)
  tab.click(button)
  expect has_work(saved_library(tab))
  is_refused = saved_library(tab) == library
  expect fixture.problems(tab) == if is_refused { [words.refused(:changed_elsewhere)] } else { [] }
  if not is_refused { return }

  // The refusal was needed, and the button works once the form has been opened again.
  tab.click("Cancel")
  open_form(tab, form, task: task)
  tab.click(button)
  expect not has_work(saved_library(tab))
}

test "Remove on a checklist erases nothing that another tab has saved since its form opened" {
  set_time_limit(120s)
  try_each_kind_of_work(
    :mark,
    "Remove",
    each(design, banner, rope, cake),
    task: each("Banner", "Cake"),
  )
}

test "Remove in the master erases nothing that another tab has saved since its form opened" {
  set_time_limit(300s)
  try_each_kind_of_work(:master_task, "Remove", each(posters, design), task: "Posters")
}

test "deleting an event erases nothing that another tab has saved since its form opened" {
  set_time_limit(120s)
  try_each_kind_of_work(:event, "Delete", each(design, rope, cake))
}

test "deleting a series erases nothing that another tab has saved since its form opened" {
  set_time_limit(120s)
  try_each_kind_of_work(:delete_series, "Delete", each(design, rope))
}

test "replacing the example erases nothing that another tab has saved since its form opened" {
  set_time_limit(120s)
  try_each_kind_of_work(:replace_example, "Start", each(design, rope))
}

test "restoring a backup erases nothing that another tab has saved since its form opened" {
  set_time_limit(120s)
  backup = Library(with_every_kind_of_task())
  tab = fixture.open_library(backup, ada)
  tab.add_file("backup.json", "application/json", json.encode(backup).bytes)
  choose(tab, "Restore a backup…")
  var library = copy backup
  library.change("sample", today, "", it => do_work(edit it, :note, banner))
  save_elsewhere(tab, json.encode(library), is_heard: each(true, false))
  tab.drop_files(css(".drop-zone"), ["backup.json"])
  expect saved_library(tab) == library
  expect fixture.problems(tab) == [words.refused(:changed_elsewhere)]

  tab.click("Cancel")
  choose(tab, "Restore a backup…")
  tab.drop_files(css(".drop-zone"), ["backup.json"])
  expect saved_library(tab) == backup
}
