// A form holds what was saved when it opened, and another tab may have changed that since. Saving
// would then put the old values back, and removing would erase the new ones, so these refuse. Each
// takes what the form showed at first, or `opened`, which is the whole series as it was then.
import ./checklist { Row }
import ./draft { Draft }
import ./event { Event, Mark }
import ./library { Library }
import ./outline { EventId, Outline, Task, TaskId }
import ./refusal { Refusal }
import ./series { Series, SeriesId }

pub fn check_task(series: Series, shown: Draft) fails Refusal {
  task = series.outline.get(shown.id else return) else fail Refusal.no_such_task
  if task.scope == :removed { fail Refusal.no_such_task }
  if draft.of_task(series.outline, task) != shown { fail Refusal.changed_elsewhere }
}

pub fn check_event(series: Series, shown: Event) fails Refusal {
  event = series.events.get(shown.id) else fail Refusal.no_such_event
  if (event.day, event.name) != (shown.day, shown.name) { fail Refusal.changed_elsewhere }
}

// Whether a mark has changed, other than by losing its tick.
fn has_news(now: Mark, shown: Mark) -> Bool {
  now != shown and now != Mark { ..shown, ticked_for: none }
}

spec fn holds_nothing_new(now: Mark, shown: Mark) -> Bool {
  (now.ticked_for is none or now.ticked_for == shown.ticked_for)
    and (now.date_by_hand, now.is_skipped, now.note)
      == (shown.date_by_hand, shown.is_skipped, shown.note)
}

fn is_as_opened(task: Task, outline: Outline, opened: Outline) -> Bool {
  was = opened.get(task.id) else return false
  was.scope == task.scope and draft.of_task(opened, was) == draft.of_task(outline, task)
}

// Removing a task takes along the subtasks of its own kind.
fn check_subtasks(task: Task, outline: Outline, opened: Outline) fails Refusal {
  going = outline.branch(task.id).filter(it => it.id != task.id and it.scope == task.scope)
  if not going.all(it => is_as_opened(it, outline, opened)) { fail Refusal.changed_elsewhere }
}

pub fn remove_from_master(edit series: Series, opened: Series, id: TaskId) fails Refusal {
  task = series.outline.get(id) else fail Refusal.no_such_task
  check_subtasks(task, series.outline, opened.outline)
  _ = series.change_master(:remove(id))
}

// The form follows its task's name, so a new one doesn't count as a change.
pub fn remove_from_checklist(edit series: Series, opened: Series, id: EventId, task: TaskId)
    fails Refusal {
  claim if succeeds and (old series).events.get(id) is some(was) {
    opened.events.get(id) is some(first) and holds_nothing_new(was.mark(task), first.mark(task))
  }

  (row, shown) = (series.row(id, task), opened.row(id, task))
  if has_news(row.mark, shown.mark) { fail Refusal.changed_elsewhere }
  if row.task.scope == :one_off(id) {
    if row.task.lead != shown.task.lead { fail Refusal.changed_elsewhere }
    check_subtasks(row.task, series.outline, opened.outline)
  }

  series.remove_one_off(id, task)
}

pub fn delete_event(edit series: Series, opened: Series, shown: Event) fails Refusal {
  claim if succeeds and (old series).events.get(shown.id) is some(was) {
    every task, mark in was.marks { holds_nothing_new(mark, shown.mark(task)) }
  }

  check_event(series, shown)
  event = series.event(shown.id)
  own = series.outline.tasks.filter(task => task.scope == :one_off(shown.id))
  if event.is_put_away != shown.is_put_away
      or event.marks.any((task, mark) => has_news(mark, shown.mark(task)))
      or not own.all(task => is_as_opened(task, series.outline, opened.outline)) {
    fail Refusal.changed_elsewhere
  }

  series.remove_event(shown.id)
}

pub fn rename(edit series: Series, shown: Str, name: Str) fails Refusal {
  if series.name != shown { fail Refusal.changed_elsewhere }
  series.name = name
}

// This replaces the closed days too, so it's only for an example that's still the only series.
pub fn replace_example(
  edit library: Library,
  example: Series,
  id: SeriesId,
  name: Str,
  keeps_plan: Bool,
) fails Refusal {
  claim every other, _ in (old library).series {
    other == example.id or identical(library, old library)
  }

  claim if succeeds { (old library).series.get(example.id) == example }

  if library.get(example.id) != example or not library.is_example() {
    fail Refusal.changed_elsewhere
  }

  library = Library(example.successor(name, id, keeps_plan))
}

// The closed days are the library's, and aren't lost.
pub fn delete_series(edit library: Library, shown: Series) fails Refusal {
  claim if succeeds and (old library).series.get(shown.id) is some(was) {
    was.name == shown.name and was.outline == shown.outline and was.events == shown.events
  }

  if library.get(shown.id) != shown.counted_by(library.closed) { fail Refusal.changed_elsewhere }
  library.remove(shown.id)
}

// One event's task, as its form last saw it. If either has gone since, `loss` says which.
pub data Subject { event: Event, row: Row, loss: Refusal? = none }

pub fn Subject.as_in(self, series: Series) -> Subject {
  event = series.events.get(@event.id) else return Subject { ..self, loss: :no_such_event }
  without_task = Subject { event, row: @row, loss: :no_such_task }

  // An undo frees an id, so what comes back with this one may be something else.
  if @loss is some(:no_such_event) and event.day != @event.day { return self }
  row = series.rows(event).first_where(it => it.task.id == @row.task.id) else return without_task
  if @loss is not none and row.task.title != @row.task.title { return without_task }
  Subject { event, row }
}

// Saves a task's date set by hand, skip and note. The form has no tick, so that may have changed.
pub fn save_mark(edit series: Series, id: EventId, task: TaskId, shown: Mark, entered: Mark)
    fails Refusal {
  // It never erases a tick, or anything else that the form didn't show.
  claim if succeeds and (old series).events.get(id)?.mark(task) is some(was) {
    was == Mark { ..shown, ticked_for: was.ticked_for }
      and series.events.get(id)?.mark(task) == Mark { ..entered, ticked_for: was.ticked_for }
  }

  saved = series.row(id, task).mark
  if saved != Mark { ..shown, ticked_for: saved.ticked_for } { fail Refusal.changed_elsewhere }
  mark = Mark { ..entered, ticked_for: saved.ticked_for }

  // Storing a blank mark would count as a change, and so leave nothing to redo.
  if mark != saved { series.set_mark(id, task, mark) }
}
