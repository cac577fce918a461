// A form holds what was saved when it opened, and another tab may have changed that since. Saving
// would then put the old values back, so these refuse. Each takes what the form showed at first.
import ./draft { Draft }
import ./event { Event, Mark }
import ./outline { EventId, TaskId }
import ./refusal { Refusal }
import ./series { Series }

pub fn check_task(series: Series, shown: Draft) fails Refusal {
  task = series.outline.get(shown.id else return) else fail Refusal.no_such_task
  if draft.of_task(series.outline, task) != shown { fail Refusal.changed_elsewhere }
}

pub fn check_event(series: Series, shown: Event) fails Refusal {
  event = series.events.get(shown.id) else fail Refusal.no_such_event
  if (event.day, event.name) != (shown.day, shown.name) { fail Refusal.changed_elsewhere }
}

pub fn rename(edit series: Series, shown: Str, name: Str) fails Refusal {
  if series.name != shown { fail Refusal.changed_elsewhere }
  series.name = name
}

// Saves a task's date set by hand, skip and note. The form has no tick, so that may have changed.
pub fn save_mark(edit series: Series, id: EventId, task: TaskId, shown: Mark, entered: Mark)
    fails Refusal {
  // It never erases a tick, or anything else that the form didn't show.
  claim if succeeds and (old series).events.get(id)?.mark(task) is some(was) {
    was == Mark { ..shown, ticked_for: was.ticked_for }
      and series.events.get(id)?.mark(task) == Mark { ..entered, ticked_for: was.ticked_for }
  }

  saved = series.row(id, task).mark
  if saved != Mark { ..shown, ticked_for: saved.ticked_for } { fail Refusal.changed_elsewhere }
  mark = Mark { ..entered, ticked_for: saved.ticked_for }

  // Storing a blank mark would count as a change, and so leave nothing to redo.
  if mark != saved { series.set_mark(id, task, mark) }
}
