// A form holds what was saved when it opened, and another tab may have changed that since. Saving
// would then put the old values back, so these refuse. Each takes what the form showed at first.
import ./checklist { Row }
import ./draft { Draft }
import ./event { Event, Mark }
import ./library { Library }
import ./outline { EventId, TaskId }
import ./refusal { Refusal }
import ./series { Series, SeriesId }

pub fn check_task(series: Series, shown: Draft) fails Refusal {
  task = series.outline.get(shown.id else return) else fail Refusal.no_such_task
  if task.scope == :removed { fail Refusal.no_such_task }
  if draft.of_task(series.outline, task) != shown { fail Refusal.changed_elsewhere }
}

pub fn check_event(series: Series, shown: Event) fails Refusal {
  event = series.events.get(shown.id) else fail Refusal.no_such_event
  if (event.day, event.name) != (shown.day, shown.name) { fail Refusal.changed_elsewhere }
}

pub fn rename(edit series: Series, shown: Str, name: Str) fails Refusal {
  if series.name != shown { fail Refusal.changed_elsewhere }
  series.name = name
}

// This replaces the closed days too, so it's only for an example that's still the only series.
pub fn replace_example(
  edit library: Library,
  example: SeriesId,
  id: SeriesId,
  name: Str,
  keeps_plan: Bool,
) fails Refusal {
  claim every other, _ in (old library).series {
    other == example or identical(library, old library)
  }

  own = library.get(example).successor(name, id, keeps_plan)
  if not library.is_example() { fail Refusal.changed_elsewhere }
  library = Library(own)
}

// What was confirmed is the series' name and its number of events.
pub fn delete_series(edit library: Library, shown: Series) fails Refusal {
  now = library.get(shown.id)
  if (now.name, now.events.size) != (shown.name, shown.events.size) {
    fail Refusal.changed_elsewhere
  }

  library.remove(shown.id)
}

// One event's task, as its form last saw it. If either has gone since, `loss` says which.
pub data Subject { event: Event, row: Row, loss: Refusal? = none }

pub fn Subject.as_in(self, series: Series) -> Subject {
  event = series.events.get(@event.id) else return Subject { ..self, loss: :no_such_event }
  without_task = Subject { event, row: @row, loss: :no_such_task }

  // An undo frees an id, so what comes back with this one may be something else.
  if @loss is some(:no_such_event) and event.day != @event.day { return self }
  row = series.rows(event).first_where(it => it.task.id == @row.task.id) else return without_task
  if @loss is not none and row.task.title != @row.task.title { return without_task }
  Subject { event, row }
}

// Saves a task's date set by hand, skip and note. The form has no tick, so that may have changed.
pub fn save_mark(edit series: Series, id: EventId, task: TaskId, shown: Mark, entered: Mark)
    fails Refusal {
  // It never erases a tick, or anything else that the form didn't show.
  claim if succeeds and (old series).events.get(id)?.mark(task) is some(was) {
    was == Mark { ..shown, ticked_for: was.ticked_for }
      and series.events.get(id)?.mark(task) == Mark { ..entered, ticked_for: was.ticked_for }
  }

  saved = series.row(id, task).mark
  if saved != Mark { ..shown, ticked_for: saved.ticked_for } { fail Refusal.changed_elsewhere }
  mark = Mark { ..entered, ticked_for: saved.ticked_for }

  // Storing a blank mark would count as a change, and so leave nothing to redo.
  if mark != saved { series.set_mark(id, task, mark) }
}
