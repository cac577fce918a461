// An event that's over doesn't owe a task that reached the master too late for it.
import ./checklist { Row, is_listed, schedule }
import ./closed_days { ClosedDays }
import ./days { Day }
import ./event { Event }
import ./outline { Outline, Task, TaskId }

pub spec fn owes_all(event: Event) -> Bool {
  every task: TaskId { not event.added_after.has(task) }
}

pub spec fn still_owes_all(was: Event, now: Event) -> Bool {
  if owes_all(was) { owes_all(now) }
}

// Whether each task that's let off, though it's due today or later, was so already on that same
// day. `was` and `now` are an event's checklist before and after a change.
pub spec fn hides_no_moved_row(was: [Row], now: [Row], today: Day) -> Bool {
  every row in now {
    if row.is_added_after and row.due >= today {
      was.any(it => it.task.id == row.task.id and it.is_added_after and it.due == row.due)
    }
  }
}

// Settles whether an event owes a task that has just been added to the master, or has joined it.
// `earlier` has that task and its namesakes as they were before, and `was` is the event then.
pub fn receive(
  edit event: Event,
  id: TaskId,
  was: Event,
  earlier: [Task],
  outline: Outline,
  closed: ClosedDays,
  today: Day,
) {
  claim identical(event, Event { ..old event, added_after: event.added_after })
  claim every other: TaskId {
    other == id or event.added_after.has(other) == (old event).added_after.has(other)
  }

  // No event is let off work that it already owed.
  claim every task in earlier {
    if is_listed(task, was) and event.added_after.has(id) { was.added_after.has(task.id) }
  }

  listed = earlier.filter(task => is_listed(task, was))
  if not listed.is_empty() {
    return event.set_added_after(id, listed.all(task => was.added_after.has(task.id)))
  }

  event.set_added_after(id, false)
  if was.day >= today { return }
  rows = checklist.schedule(outline, event, closed)
  event.set_added_after(id, rows.any(row => row.task.id == id and row.is_overdue(today)))
}

// Whether all that has changed is that the event owes some tasks that are due today or later.
pub spec fn gains_only_coming(
  was: Event,
  now: Event,
  outline: Outline,
  closed: ClosedDays,
  today: Day,
) -> Bool {
  identical(now, Event { ..was, added_after: now.added_after })
    and (every id: TaskId {
      now.added_after.has(id) == was.added_after.has(id)
        or (was.added_after.has(id)
          and (if schedule(outline, now, closed) returns rows {
            rows.any(row => row.task.id == id and row.due >= today)
          }))
    })
}

// Whether an event is let off a task that's due today or later. Few are, so asking this first saves
// working out the others' earlier deadlines.
pub fn hides_coming_task(event: Event, outline: Outline, closed: ClosedDays, today: Day) -> Bool {
  not event.added_after.is_empty()
    and checklist.checklist(outline, event, closed)
      .any(row => row.is_added_after and row.due >= today)
}

// Has an event owe each task whose deadline has moved to today or later. `was` is its checklist
// before the change.
pub fn owe_moved(edit event: Event, was: [Row], outline: Outline, closed: ClosedDays, today: Day) {
  claim gains_only_coming(old event, event, outline, closed, today)
  claim if checklist.checklist(outline, event, closed) returns now {
    hides_no_moved_row(was, now, today)
  }

  rows = checklist.checklist(outline, event, closed)
  for at, row in rows {
    invariant identical(event, Event { ..old event, added_after: event.added_after })
    invariant every id: TaskId {
      event.added_after.has(id)
        == ((old event).added_after.has(id)
          and not rows[..at].any(it => it.task.id == id and has_moved_ahead(it, was, today)))
    }

    if has_moved_ahead(row, was, today) { event.set_added_after(row.task.id, false) }
  }

  proof deadlines_stay(outline, old event, event, closed)
}

// What an event owes makes no difference to its deadlines.
pub proof fn deadlines_stay(outline: Outline, was: Event, now: Event, closed: ClosedDays) {
  require was.id == now.id and was.day == now.day and was.marks == now.marks

  spec earlier = checklist.checklist(outline, was, closed)
  claim every row in checklist.checklist(outline, now, closed) {
    row.is_added_after == now.added_after.has(row.task.id)
      and earlier.any(it => is_row_of(it, was, row))
  }

  spec (before, after) = (schedule(outline, was, closed), schedule(outline, now, closed))
  claim every at in 0..outline.tasks.size { before[at].due == after[at].due }

  prove every at in 0..outline.tasks.size { before[at].due == after[at].due } by {
    deadline_stays(outline, was, now, closed, at)
  }

  prove every at, row in after {
    if is_listed(row.task, now) { is_row_of(before[at], was, row) and earlier.has(before[at]) }
  }
}

spec fn is_row_of(row: Row, event: Event, like: Row) -> Bool {
  row.task == like.task
    and row.due == like.due
    and row.is_added_after == event.added_after.has(row.task.id)
}

// This is by induction on a task's ancestors.
proof fn deadline_stays(outline: Outline, was: Event, now: Event, closed: ClosedDays, at: Size) {
  require was.day == now.day and was.marks == now.marks and at < outline.tasks.size
  claim schedule(outline, was, closed)[at].due == schedule(outline, now, closed)[at].due
  decreases at

  if outline.parent_at(at) is some(parent) { deadline_stays(outline, was, now, closed, parent) }
}

// A task that has only just been let off has taken that over from one that it replaced.
fn has_moved_ahead(row: Row, was: [Row], today: Day) -> Bool {
  if not row.is_added_after or row.due < today { return false }
  not was.any(it => it.task.id == row.task.id and it.is_added_after and it.due == row.due)
}

// Where two tasks become one, the event owes that if it owed either.
pub fn combine(edit event: Event, replaced: Task, heir: Task) {
  listed = [replaced, heir].filter(task => is_listed(task, event))
  if listed.is_empty() { return }
  event.set_added_after(heir.id, listed.all(task => event.added_after.has(task.id)))
}
