// A task that reaches the master too late for a past event is "Added after this event" there. It's
// listed, but isn't to do. Any other task is *ordinary*. This file decides which is which:
//
// - `decide_where_added_after`, when a task arrives in the master;
// - `merge_added_after`, when two tasks become one;
// - `make_moved_tasks_ordinary`, after any change that can move a deadline.
//
// Besides those, `set_mark` makes a task ordinary if it's ticked or dated by hand, and
// `revise_event` makes all of an event's so if it gets another date.
part of series

fn set_added_after(edit event: Event, task: TaskId, is_added_after: Bool) {
  if is_added_after { event.added_after.add(task) } else { event.added_after.swap_remove(task) }
}

spec fn is_all_ordinary(event: Event) -> Bool {
  every task: TaskId { not event.added_after.has(task) }
}

pub spec fn stays_all_ordinary(was: Event, now: Event) -> Bool {
  if is_all_ordinary(was) { is_all_ordinary(now) }
}

// An event that's new, or on a new date, starts with only ordinary tasks.
spec fn all_events_stay_ordinary(before: Map<EventId, Event>, after: Map<EventId, Event>) -> Bool {
  every id, now in after {
    if before.get(id) is some(was) and was.day == now.day {
      stays_all_ordinary(was, now)
    } else {
      is_all_ordinary(now)
    }
  }
}

spec fn coming_events_stay_ordinary(
  before: Map<EventId, Event>,
  after: Map<EventId, Event>,
  today: Day,
) -> Bool {
  every id, was in before {
    was.day < today or (after.get(id) is some(now) and stays_all_ordinary(was, now))
  }
}

// Decides, for each event, whether a task that's new to the master came too late for it.
fn Series.decide_where_added_after(edit self, task: TaskId, before: Series, today: Day) {
  proved require coming_events_stay_ordinary(before.events, @events, today)
  claim coming_events_stay_ordinary(before.events, @events, today)
  claim identical(@outline, old @outline) and identical(@closed, old @closed)

  earlier = @outline.namesakes(task).filter_map(namesake => before.outline.get(namesake.id))
  for id, was in before.events {
    invariant coming_events_stay_ordinary(before.events, @events, today)

    edit event = @events.get(id) else fail Refusal.no_such_event
    decide_if_added_after(edit event, task, was, earlier, @outline, @closed, today)
  }
}

// `earlier` has the task and its namesakes as they were before it arrived, and `was` is the event
// then.
fn decide_if_added_after(
  edit event: Event,
  id: TaskId,
  was: Event,
  earlier: [Task],
  outline: Outline,
  closed: ClosedDays,
  today: Day,
) {
  claim identical(event, Event { ..old event, added_after: event.added_after })
  claim every other: TaskId {
    other == id or event.added_after.has(other) == (old event).added_after.has(other)
  }

  // Work that the event already had as an ordinary task stays so.
  claim every task in earlier {
    if is_listed(task, was) and event.added_after.has(id) { was.added_after.has(task.id) }
  }

  listed = earlier.filter(task => is_listed(task, was))
  if not listed.is_empty() {
    return set_added_after(edit event, id, listed.all(task => was.added_after.has(task.id)))
  }

  set_added_after(edit event, id, false)
  if was.day >= today { return }
  rows = schedule(outline, event, closed)
  set_added_after(edit event, id, rows.any(row => row.task.id == id and row.is_overdue(today)))
}

// Where two tasks become one, that's ordinary if either was.
pub fn merge_added_after(edit event: Event, replaced: Task, heir: Task) {
  listed = [replaced, heir].filter(task => is_listed(task, event))
  if listed.is_empty() { return }
  set_added_after(edit event, heir.id, listed.all(task => event.added_after.has(task.id)))
}

// Whether each task whose deadline has moved to today or later is now ordinary.
pub spec fn moved_tasks_are_ordinary(before: Series, after: Series, today: Day) -> Bool {
  every id, now in after.events {
    if before.events.get(id) is some(was)
        and before.rows(was) returns earlier
        and after.rows(now) returns rows {
      moved_rows_are_ordinary(earlier, rows, today)
    }
  }
}

// The same, for one event's checklist before and after a change.
spec fn moved_rows_are_ordinary(was: [Row], now: [Row], today: Day) -> Bool {
  every row in now {
    if row.is_added_after and row.due >= today {
      was.any(it => it.task.id == row.task.id and it.is_added_after and it.due == row.due)
    }
  }
}

// Whether the events are as they were, except that some tasks that are due today or later have
// become ordinary.
pub spec fn only_coming_tasks_turn_ordinary(
  before: Map<EventId, Event>,
  after: Series,
  today: Day,
) -> Bool {
  after.events.keys() == before.keys()
    and (every id, was in before {
      after.events.get(id) is some(now)
        and only_coming_rows_turn_ordinary(was, now, after.outline, after.closed, today)
    })
}

// The same, for one event.
spec fn only_coming_rows_turn_ordinary(
  was: Event,
  now: Event,
  outline: Outline,
  closed: ClosedDays,
  today: Day,
) -> Bool {
  identical(now, Event { ..was, added_after: now.added_after })
    and (every id: TaskId {
      now.added_after.has(id) == was.added_after.has(id)
        or (was.added_after.has(id)
          and (if schedule(outline, now, closed) returns rows {
            rows.any(row => row.task.id == id and row.due >= today)
          }))
    })
}

// Finishes any change that can move a deadline. `before` is this series as it was.
pub fn Series.make_moved_tasks_ordinary(edit self, before: Series, today: Day) {
  claim moved_tasks_are_ordinary(before, self, today)
  claim only_coming_tasks_turn_ordinary(old @events, self, today)
  claim identical(self, Series { ..old self, events: @events })

  has_same_plan = @outline == before.outline and @closed == before.closed
  for id, was in before.events {
    invariant only_coming_tasks_turn_ordinary(old @events, self, today)
    invariant every other, event in old @events {
      not _rest.has(other) or identical(@events.get(other), some(event))
    }

    invariant every other, done in before.events {
      if not _rest.has(other)
          and @events.get(other) is some(now)
          and before.rows(done) returns earlier
          and @rows(now) returns rows {
        moved_rows_are_ordinary(earlier, rows, today)
      }
    }

    edit event = @events.get(id) else continue
    if has_same_plan and event == was {
      proof deadlines_stay(@outline, was, event, @closed)
    } else if has_added_after_to_come(event, @outline, @closed, today) {
      make_moved_rows_ordinary(edit event, before.rows(was), @outline, @closed, today)
    }

    prove if before.rows(was) returns earlier and @rows(event) returns rows {
      moved_rows_are_ordinary(earlier, rows, today)
    }
  }
}

// Whether a task that was added after the event is due today or later. Few are, so asking this
// first saves working out the other events' earlier deadlines.
fn has_added_after_to_come(event: Event, outline: Outline, closed: ClosedDays, today: Day) -> Bool {
  not event.added_after.is_empty()
    and checklist.checklist(outline, event, closed)
      .any(row => row.is_added_after and row.due >= today)
}

// `was` is the event's checklist before the change.
fn make_moved_rows_ordinary(
  edit event: Event,
  was: [Row],
  outline: Outline,
  closed: ClosedDays,
  today: Day,
) {
  claim only_coming_rows_turn_ordinary(old event, event, outline, closed, today)
  claim if checklist.checklist(outline, event, closed) returns now {
    moved_rows_are_ordinary(was, now, today)
  }

  rows = checklist.checklist(outline, event, closed)
  for at, row in rows {
    invariant identical(event, Event { ..old event, added_after: event.added_after })
    invariant every id: TaskId {
      event.added_after.has(id)
        == ((old event).added_after.has(id)
          and not rows[..at].any(it => it.task.id == id and has_moved_ahead(it, was, today)))
    }

    if has_moved_ahead(row, was, today) { set_added_after(edit event, row.task.id, false) }
  }

  proof deadlines_stay(outline, old event, event, closed)
}

// A task that was ordinary before the change counts as moved, since it has replaced one that
// wasn't.
fn has_moved_ahead(row: Row, was: [Row], today: Day) -> Bool {
  if not row.is_added_after or row.due < today { return false }
  not was.any(it => it.task.id == row.task.id and it.is_added_after and it.due == row.due)
}

// Which tasks are ordinary makes no difference to the deadlines.
proof fn deadlines_stay(outline: Outline, was: Event, now: Event, closed: ClosedDays) {
  require was.id == now.id and was.day == now.day and was.marks == now.marks

  spec earlier = checklist.checklist(outline, was, closed)
  claim every row in checklist.checklist(outline, now, closed) {
    row.is_added_after == now.added_after.has(row.task.id)
      and earlier.any(it => is_row_of(it, was, row))
  }

  spec (before, after) = (schedule(outline, was, closed), schedule(outline, now, closed))
  claim every at in 0..outline.tasks.size { before[at].due == after[at].due }

  prove every at in 0..outline.tasks.size { before[at].due == after[at].due } by {
    deadline_stays(outline, was, now, closed, at)
  }

  prove every at, row in after {
    if is_listed(row.task, now) { is_row_of(before[at], was, row) and earlier.has(before[at]) }
  }
}

spec fn is_row_of(row: Row, event: Event, like: Row) -> Bool {
  row.task == like.task
    and row.due == like.due
    and row.is_added_after == event.added_after.has(row.task.id)
}

// This is by induction on a task's ancestors.
proof fn deadline_stays(outline: Outline, was: Event, now: Event, closed: ClosedDays, at: Size) {
  require was.day == now.day and was.marks == now.marks and at < outline.tasks.size
  claim schedule(outline, was, closed)[at].due == schedule(outline, now, closed)[at].due
  decreases at

  if outline.parent_at(at) is some(parent) { deadline_stays(outline, was, now, closed, parent) }
}
