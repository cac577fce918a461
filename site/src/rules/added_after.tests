// Which tasks are "Added after this event", and which are ordinary.
import json
import random { Rng }
import ./checklist { Status }
import ./edits
import ./event { Mark }
import ./helpers { today }
import ./library { Library }
import ./outline { Lead, TaskId }
import ./series { Series }

const past = 0

// Its one event was ten days ago.
fn sample() -> Series {
  var series = Series("Evenings")
  _ = series.add_event(today - 10, "")
  series
}

fn add(edit series: Series, parent: TaskId?, title: Str, lead: Lead) -> TaskId {
  series.change_master(:add(parent, title, lead, today))
}

fn statuses(series: Series) -> List<Status> {
  series.rows(series.events_by_date()[0]).map(row => row.status())
}

test "a task that's due today is ordinary, and each subtask is judged by itself" {
  var series = sample()
  cake = add(edit series, none, "Cake", -9)
  _ = add(edit series, cake, "Pay", -1)
  _ = add(edit series, cake, "Order", 1)
  _ = series.add_one_off(past, cake, "Candles", 1)
  expect statuses(series) == [:added_after, :open, :added_after, :open]
}

test "a task that's removed and added again is judged afresh" {
  var series = sample()
  for (lead, status) in [(2, Status.added_after), (-20, Status.open), (2, Status.added_after)] {
    cake = add(edit series, none, "Cake", lead)
    expect statuses(series) == [status]
    _ = series.change_master(:remove(cake))
    expect statuses(series).is_empty()
  }
}

test "a note keeps a task that was added after the event on the checklist, and doesn't make it ordinary" {
  var series = sample()
  cake = add(edit series, none, "Cake", 2)
  series.set_mark(past, cake, Mark { note: "We had biscuits" })
  _ = series.change_master(:remove(cake))
  expect statuses(series) == [:added_after]
  _ = add(edit series, none, "Cake", 2)
  expect statuses(series) == [:added_after]
}

test "a task is added after an event that's put away too" {
  var series = sample()
  series.put_away(past, true)
  _ = add(edit series, none, "Cake", 2)
  series.put_away(past, false)
  expect statuses(series) == [:added_after]
}

test "a task that an earlier version saved is still ordinary, even when it's retimed" {
  saved = `{"name":"A","closed":{},"events":[[0,{"id":0,"day":20868}]],"next_event_id":1,`
    + `"outline":{"tasks":[{"id":0,"title":"Cake","lead":2,"depth":0,"scope":"master"}]}}`
  var series = json.try_decode<Series>(saved) else panic("it's a series")
  expect statuses(series) == [:open]
  _ = series.change_master(:revise(0, "Cake", 3))
  expect statuses(series) == [:open]
}

// Sunday stays closed, so that a weekday is always open.
fn toggle_a_weekday(edit rng: Rng, edit library: Library) {
  weekday = 1 + rng.below(3)
  library.change_closed(today, it => {
    if it.weekdays.has(weekday) { it.open_weekday(weekday) } else { it.close_weekday(weekday) }
  })
}

// Changes a library that has one series, in any of the ways that can move a deadline.
fn change_at_random(edit rng: Rng, edit library: Library, random_id: Str) {
  series = copy library.first()
  match rng.below(8) {
    0 | 1 => toggle_a_weekday(edit rng, edit library)
    2 => {
      // The series goes by a backup to a library with other closed days.
      var other = Library(Series("Other").counted_by(library.closed))
      toggle_a_weekday(edit rng, edit other)
      other.add_all(library, today, random_id)
      library = Library(other.series.values()[1])
    }
    else => {
      step = edits.random_edit(edit rng, series)
      _ = library.change(series.id, today, "", it => edits.make(edit it, step)) catch _ {}
    }
  }
}

test "no run of changes leaves a task added after the event that's due today or later" (seed: u32) {
  set_time_limit(120s)
  var rng = random.new(seed), library = Library(edits.empty_series())
  for count in 0..80 {
    change_at_random(edit rng, edit library, "random{count}")
    for _, event in library.first().events {
      expect library.first().rows(event).all(row => not row.is_added_after or row.due < today)
    }
  }
}
