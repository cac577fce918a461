// Each date keeps its own exceptions. This says what that means for a change to a one-off task, and
// has the proof. Nothing here is built into the page.
import ./checklist { Row, asks_for, is_listed, schedule }
import ./closed_days { ClosedDays }
import ./event { Event }
import ./namesakes
import ./outline { EventId, Outline, Task, TaskId, changes_only_own_tasks }
import ./series { Series }

// Whether every event but one has the marks and the rows that it had.
pub spec fn spares_others(id: EventId, before: Series, after: Series) -> Bool {
  every other, event in before.events {
    other == id
      or (identical(after.events.get(other), some(event)) and shows_same(before, after, event))
  }
}

spec fn shows_same(before: Series, after: Series, event: Event) -> Bool {
  if before.rows(event) returns was and after.rows(event) returns now {
    has_same_rows(was, now, event)
  }
}

// A task that the event has only kept looks the same, whether it's removed or is another event's.
spec fn looks_same(a: Row, b: Row, event: Event) -> Bool {
  (a.task.id == b.task.id and a.task.title == b.task.title)
    and (a.task.lead == b.task.lead and a.task.depth == b.task.depth)
    and (a.task.scope == b.task.scope or not (asks_for(a.task, event) or asks_for(b.task, event)))
    and (a.mark == b.mark and a.is_waived == b.is_waived and a.is_added_after == b.is_added_after)
    and (a.anchor == b.anchor and a.due == b.due)
}

spec fn has_same_rows(before: [Row], after: [Row], event: Event) -> Bool {
  (every was in before { after.any(now => looks_same(was, now, event)) })
    and (every now in after { before.any(was => looks_same(was, now, event)) })
}

// It's enough that only the event's own tasks have changed, and that no other counts from one that
// was revised.
pub proof fn others_are_spared(id: EventId, revised: TaskId?, before: Series, after: Series) {
  require changes_only_own_tasks(id, revised, before.outline, after.outline)
  require identical(before.closed, after.closed)
  require every other, event in before.events {
    other == id
      or (identical(after.events.get(other), some(event))
        and not (revised is some(task) and namesakes.needs(before.outline, event, task)))
  }

  claim spares_others(id, before, after)

  prove every other, event in before.events {
    if other != id and before.rows(event) returns was and after.rows(event) returns now {
      has_same_rows(was, now, event)
    }
  } by {
    checklist_is_unchanged(id, revised, before.outline, after.outline, event, before.closed)
  }
}

spec fn is_under(outline: Outline, revised: TaskId?, task: Task) -> Bool {
  revised is some(id) and outline.branch(id).has(task)
}

proof fn checklist_is_unchanged(
  own: EventId,
  revised: TaskId?,
  before: Outline,
  after: Outline,
  event: Event,
  closed: ClosedDays,
) {
  require event.id != own and changes_only_own_tasks(own, revised, before, after)
  require every task, _ in event.marks { 0 <= task < before.tasks.size }
  require every task in before.tasks {
    not (is_under(before, revised, task) and is_listed(task, event))
  }

  claim has_same_rows(
    checklist.checklist(before, event, closed),
    checklist.checklist(after, event, closed),
    event,
  )

  spec (was, now) = (schedule(before, event, closed), schedule(after, event, closed))

  // A task that was listed has the row that it had.
  prove every from, a in was {
    every to, b in now {
      if a.task.id == b.task.id and is_listed(a.task, event) { looks_same(a, b, event) }
    }
  } by {
    row_is_unchanged(own, revised, before, after, event, closed, from, to)
  }

  // No task has gone, and none is newly listed.
  prove every a in was {
    after.get(a.task.id) is some(task) and now.any(b => b.task == task)
  }

  prove every b in now {
    if is_listed(b.task, event) {
      before.get(b.task.id) is some(task)
        and is_listed(task, event)
        and was.any(a => a.task == task)
    }
  }
}

// This is by induction on a task's ancestors.
proof fn row_is_unchanged(
  own: EventId,
  revised: TaskId?,
  before: Outline,
  after: Outline,
  event: Event,
  closed: ClosedDays,
  from: Size,
  to: Size,
) {
  require event.id != own and changes_only_own_tasks(own, revised, before, after)
  require from < before.tasks.size and to < after.tasks.size
  require before.tasks[from].id == after.tasks[to].id
  require not is_under(before, revised, before.tasks[from])
  claim looks_same(schedule(before, event, closed)[from], schedule(after, event, closed)[to], event)
  decreases from

  spec id = before.tasks[from].id
  prove before.get(id) == before.tasks[from] and after.get(id) == after.tasks[to]
  if before.parent_at(from) is some(was) and after.parent_at(to) is some(now) {
    row_is_unchanged(own, revised, before, after, event, closed, was, now)
  }
}
