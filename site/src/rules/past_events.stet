// An event that's over doesn't owe a task that reached the master too late for it.
import ./checklist { Row, is_listed }
import ./closed_days { ClosedDays }
import ./days { Day }
import ./event { Event }
import ./outline { Outline, Task, TaskId }

pub spec fn owes_all(event: Event) -> Bool {
  every task: TaskId { not event.added_after.has(task) }
}

pub spec fn still_owes_all(was: Event, now: Event) -> Bool {
  if owes_all(was) { owes_all(now) }
}

// Whether each task that's let off, though it's due today or later, was so already on that same
// day. `was` and `now` are an event's checklist before and after a change.
pub spec fn hides_no_moved_row(was: [Row], now: [Row], today: Day) -> Bool {
  every row in now {
    if row.is_added_after and row.due >= today {
      was.any(it => it.task.id == row.task.id and it.is_added_after and it.due == row.due)
    }
  }
}

// Settles whether an event owes a task that has just been added to the master, or has joined it.
// `earlier` has that task and its namesakes as they were before, and `was` is the event then.
pub fn receive(
  edit event: Event,
  id: TaskId,
  was: Event,
  earlier: [Task],
  outline: Outline,
  closed: ClosedDays,
  today: Day,
) {
  claim identical(event, Event { ..old event, added_after: event.added_after })
  claim every other: TaskId {
    other == id or event.added_after.has(other) == (old event).added_after.has(other)
  }

  // No event is let off work that it already owed.
  claim every task in earlier {
    if is_listed(task, was) and event.added_after.has(id) { was.added_after.has(task.id) }
  }

  listed = earlier.filter(task => is_listed(task, was))
  if not listed.is_empty() {
    return event.set_added_after(id, listed.all(task => was.added_after.has(task.id)))
  }

  event.set_added_after(id, false)
  if was.day >= today { return }
  rows = checklist.schedule(outline, event, closed)
  event.set_added_after(id, rows.any(row => row.task.id == id and row.is_overdue(today)))
}

// Where two tasks become one, the event owes that if it owed either.
pub fn combine(edit event: Event, replaced: Task, heir: Task) {
  listed = [replaced, heir].filter(task => is_listed(task, event))
  if listed.is_empty() { return }
  event.set_added_after(heir.id, listed.all(task => event.added_after.has(task.id)))
}
