// What it means for a change to respect a series' marks, which is rule 2. Nothing here is built
// into the page.
part of series

pub spec fn keeps_marks(before: Map<EventId, Event>, after: Map<EventId, Event>) -> Bool {
  every id, event in before {
    after.get(id) is some(now) and identical(now.marks, event.marks)
  }
}

pub spec fn loses_no_mark(before: Map<EventId, Event>, after: Map<EventId, Event>) -> Bool {
  every id, event in before { after.get(id) is some(now) and loses_nothing(event, now) }
}

pub spec fn adds_no_mark(before: Map<EventId, Event>, after: Map<EventId, Event>) -> Bool {
  every id, event in before { after.get(id) is some(now) and adds_nothing(event, now) }
}

pub spec fn adds_only_own_deadlines(before: Series, after: Map<EventId, Event>) -> Bool {
  every id, event in before.events {
    after.get(id) is some(now)
      and adds_only_dates(event, now)
      and (if before.rows(event) returns rows { adds_only_deadlines(rows, event, now) })
  }
}

spec fn moves_no_mark(before: Map<EventId, Event>, after: Map<EventId, Event>) -> Bool {
  every id, event in before { after.get(id) is some(now) and marks_stay(event, now) }
}

// Rule 2, for every event. No mark is lost, none leaves a task that's still wanted, and none goes
// to a task of another name.
pub spec fn respects_marks(before: Map<EventId, Event>, after: Series) -> Bool {
  loses_no_mark(before, after.events)
    and (every id, event in before {
      after.events.get(id) is some(now) and marks_follow_tasks(after.outline, event, now)
    })
}

// Whether each of an event's marks is on its task, or on the namesake that has replaced it, once
// its one-off task has been saved. That has its old id, or else one that no task had.
pub spec fn respects_own_marks(
  id: EventId,
  task: TaskId,
  saved: TaskId,
  before: Series,
  after: Series,
) -> Bool {
  (saved == task or saved == before.outline.tasks.size)
    and before.events.get(id) is some(was)
    and after.events.get(id) is some(now)
    and marks_follow_copy(after.outline, was, now, task, saved)
}

pub proof fn own_marks_stay_respected(
  id: EventId,
  task: TaskId,
  saved: TaskId,
  before: Series,
  middle: Series,
  after: Series,
) {
  require respects_own_marks(id, task, saved, before, middle)
    and respects_marks(middle.events, after)
  require brings_nothing_back(id, middle.outline, after.outline)
  claim respects_own_marks(id, task, saved, before, after)

  if before.events.get(id) is some(was)
      and middle.events.get(id) is some(then)
      and after.events.get(id) is some(now) {
    namesakes.marks_follow_copy_on(middle.outline, after.outline, was, then, now, task, saved)
  }
}

proof fn marks_stay_respected(before: Map<EventId, Event>, middle: Series, after: Series) {
  require respects_marks(before, middle) and identical(middle.outline, after.outline)
  require moves_no_mark(middle.events, after.events) and loses_no_mark(middle.events, after.events)
  claim respects_marks(before, after)

  prove every id, was in before {
    after.events.get(id) is some(now) and marks_follow_tasks(after.outline, was, now)
  } by {
    if middle.events.get(id) is some(then) and after.events.get(id) is some(now) {
      namesakes.marks_still_follow(after.outline, was, then, now)
    }
  }
}
