// A form holds what was saved when it opened, and another tab may have changed that since. Saving
// would then put the old values back, and removing would erase the new ones, so these refuse. Each
// takes what the form showed at first, or `opened`, which is the whole series as it was then.
import ./checklist { Row }
import ./days { ChosenDay }
import ./draft { Draft }
import ./event { Event, Mark }
import ./library { Library }
import ./outline { EventId, Outline, Task, TaskId }
import ./refusal { Refusal }
import ./series { Series, SeriesId }

// Whether the series has this very event, and not just one with its id.
spec fn has_event(series: Series, chosen: Event) -> Bool {
  series.events.get(chosen.id) is some(event) and event.is_same_as(chosen)
}

spec fn has_task(series: Series, chosen: Task) -> Bool {
  series.outline.get(chosen.id) is some(task) and task.is_same_as(chosen)
}

// Returns an event that was on the screen, as it is now.
pub fn find_event(series: Series, chosen: Event) -> Event fails Refusal {
  claim succeeds == has_event(series, chosen)

  event = series.event(chosen.id)
  if not event.is_same_as(chosen) { fail Refusal.no_such_event }
  event
}

pub fn find_task(series: Series, chosen: Task) -> Task fails Refusal {
  claim succeeds == has_task(series, chosen)

  task = series.outline.get(chosen.id) else fail Refusal.no_such_task
  if not task.is_same_as(chosen) { fail Refusal.no_such_task }
  task
}

pub fn find_row(series: Series, event: Event, task: Task) -> Row fails Refusal {
  series.row(find_event(series, event).id, find_task(series, task).id)
}

// Checks a form for a task's name and timing. `parent` is the one that's chosen in it now.
pub fn check_draft(series: Series, opened: Series, shown: Draft, parent: Task?) fails Refusal {
  claim if succeeds and shown.only_for is some(id) {
    opened.events.get(id) is some(event) and has_event(series, event)
  }

  claim if succeeds and shown.id is some(id) {
    opened.outline.get(id) is some(task) and has_task(series, task)
  }

  claim if succeeds and parent is some(task) { has_task(series, task) }

  if shown.only_for is some(id) { _ = find_event(series, opened.event(id)) }
  if parent is some(chosen) {
    is_removed = find_task(series, chosen).scope == :removed
    if is_removed and not shown.has_fixed_parent() { fail Refusal.no_such_task }
  }

  task = find_task(series, opened.outline.get(shown.id else return) else fail Refusal.no_such_task)
  if task.scope == :removed { fail Refusal.no_such_task }
  if not is_as_opened(task, series.outline, opened.outline) { fail Refusal.changed_elsewhere }
}

fn check_event(series: Series, shown: Event) fails Refusal {
  event = find_event(series, shown)
  if (event.day, event.name) != (shown.day, shown.name) { fail Refusal.changed_elsewhere }
}

pub fn save_event(edit series: Series, shown: Event, day: ChosenDay?, name: Str) fails Refusal {
  claim if succeeds { has_event(old series, shown) }

  check_event(series, shown)
  series.revise_event(shown.id, day else fail Refusal.bad_date, name)
}

// Whether a mark has changed, other than by losing its tick.
fn has_news(now: Mark, shown: Mark) -> Bool {
  now != shown and now != Mark { ..shown, ticked_for: none }
}

spec fn holds_nothing_new(now: Mark, shown: Mark) -> Bool {
  (now.ticked_for is none or now.ticked_for == shown.ticked_for)
    and (now.date_by_hand, now.is_skipped, now.note)
      == (shown.date_by_hand, shown.is_skipped, shown.note)
}

fn is_as_opened(task: Task, outline: Outline, opened: Outline) -> Bool {
  was = opened.get(task.id) else return false
  if opened.parent_of(was.id) is some(above) {
    if not (outline.parent_of(task.id) is some(now) and now.is_same_as(above)) { return false }
  }

  was.is_same_as(task)
    and was.scope == task.scope
    and draft.of_task(opened, was) == draft.of_task(outline, task)
}

// Removing a task takes along the subtasks of its own kind.
fn check_subtasks(task: Task, outline: Outline, opened: Outline) fails Refusal {
  going = outline.branch(task.id).filter(it => it.id != task.id and it.scope == task.scope)
  if not going.all(it => is_as_opened(it, outline, opened)) { fail Refusal.changed_elsewhere }
}

pub fn remove_from_master(edit series: Series, opened: Series, id: TaskId) fails Refusal {
  task = series.outline.get(id) else fail Refusal.no_such_task
  check_subtasks(task, series.outline, opened.outline)
  _ = series.change_master(:remove(id))
}

pub fn delete_event(edit series: Series, opened: Series, shown: Event) fails Refusal {
  claim if succeeds { has_event(old series, shown) }
  claim if succeeds and (old series).events.get(shown.id) is some(was) {
    every task, mark in was.marks { holds_nothing_new(mark, shown.mark(task)) }
  }

  check_event(series, shown)
  event = series.event(shown.id)
  own = series.outline.tasks.filter(task => task.scope == :one_off(shown.id))
  if event.is_put_away != shown.is_put_away
      or event.marks.any((task, mark) => has_news(mark, shown.mark(task)))
      or not own.all(task => is_as_opened(task, series.outline, opened.outline)) {
    fail Refusal.changed_elsewhere
  }

  series.remove_event(shown.id)
}

pub fn rename(edit series: Series, shown: Str, name: Str) fails Refusal {
  if series.name != shown { fail Refusal.changed_elsewhere }
  series.name = name
}

// This replaces the closed days too, so it's only for an example that's still the only series.
pub fn replace_example(
  edit library: Library,
  example: Series,
  id: SeriesId,
  name: Str,
  keeps_plan: Bool,
) fails Refusal {
  claim every other, _ in (old library).series {
    other == example.id or identical(library, old library)
  }

  claim if succeeds { (old library).series.get(example.id) == example }

  if library.get(example.id) != example or not library.is_example() {
    fail Refusal.changed_elsewhere
  }

  library = Library(example.successor(name, id, keeps_plan))
}

pub fn restore(edit library: Library, shown: Library, backup: Library) fails Refusal {
  if library != shown { fail Refusal.changed_elsewhere }
  library = backup
}

// The closed days are the library's, and aren't lost.
pub fn delete_series(edit library: Library, shown: Series) fails Refusal {
  claim if succeeds and (old library).series.get(shown.id) is some(was) {
    was.name == shown.name and was.outline == shown.outline and was.events == shown.events
  }

  if library.get(shown.id) != shown.counted_by(library.closed) { fail Refusal.changed_elsewhere }
  library.remove(shown.id)
}

// One event's task, as its form saw it.
pub data Subject { series: Series, event: Event, row: Row }

// Whatever has gone stays as it was last seen.
pub fn Subject.as_in(self, series: Series) -> Subject {
  claim if result.event.is_same_as(@event) returns is_same { is_same }
  claim if result.row.task.is_same_as(@row.task) returns is_same { is_same }

  event = find_event(series, @event) catch _ { return self }
  row = find_row(series, @event, @row.task) catch _ { return Subject { ..self, event } }
  Subject { series, event, row }
}

// Saves a task's date set by hand, skip and note. The form has no tick, so that may have changed.
// `entered` is none if the date is missing.
pub fn save_mark(edit series: Series, shown: Subject, entered: Mark?) fails Refusal {
  claim if succeeds {
    has_event(old series, shown.event) and has_task(old series, shown.row.task)
  }

  // It never erases a tick, or anything else that the form didn't show.
  claim if succeeds
      and (old series).events.get(shown.event.id)?.mark(shown.row.task.id) is some(was) {
    was == Mark { ..shown.row.mark, ticked_for: was.ticked_for }
      and entered is some(typed)
      and series.events.get(shown.event.id)?.mark(shown.row.task.id)
        == Mark { ..typed, ticked_for: was.ticked_for }
  }

  saved = find_row(series, shown.event, shown.row.task).mark
  typed = entered else fail Refusal.bad_date
  if saved != Mark { ..shown.row.mark, ticked_for: saved.ticked_for } {
    fail Refusal.changed_elsewhere
  }

  mark = Mark { ..typed, ticked_for: saved.ticked_for }

  // Storing a blank mark would count as a change, and so leave nothing to redo.
  if mark != saved { series.set_mark(shown.event.id, shown.row.task.id, mark) }
}

// The form follows its task's name, so a new one doesn't count as a change.
pub fn remove_from_checklist(edit series: Series, shown: Subject) fails Refusal {
  claim if succeeds {
    has_event(old series, shown.event) and has_task(old series, shown.row.task)
  }

  claim if succeeds and (old series).events.get(shown.event.id) is some(was) {
    holds_nothing_new(was.mark(shown.row.task.id), shown.row.mark)
  }

  row = find_row(series, shown.event, shown.row.task)
  if has_news(row.mark, shown.row.mark) { fail Refusal.changed_elsewhere }
  if row.task.scope == :one_off(shown.event.id) {
    if row.task.lead != shown.row.task.lead { fail Refusal.changed_elsewhere }
    check_subtasks(row.task, series.outline, shown.series.outline)
  }

  series.remove_one_off(shown.event.id, row.task.id)
}
