// Ticking a task, and setting its date by hand, skip or note, for one event.
part of series

// Each date keeps its own exceptions, and so does each task.
spec fn changes_one_mark(id: EventId, task: TaskId, before: Series, after: Series) -> Bool {
  every event_id, was in before.events {
    after.events.get(event_id) is some(now)
      and (event_id == id or now == was)
      and (every other: TaskId {
        (event_id == id and other == task) or now.mark(other) == was.mark(other)
      })
  }
}

pub fn Series.set_mark(edit self, id: EventId, task: TaskId, mark: Mark) {
  claim if succeeds { @event(id).mark(task) == mark }
  claim changes_one_mark(id, task, old self, self)

  // A tick or a date set by hand makes a task an ordinary one, and a skip or a note doesn't.
  claim if succeeds {
    every other: TaskId {
      @event(id).added_after.has(other)
        == ((old self).event(id).added_after.has(other)
          and (other != task or (mark.ticked_for is none and mark.date_by_hand is none)))
    }
  }

  if not 0 <= task < @outline.tasks.size { fail Refusal.no_such_task }
  var event = @event(id)
  event.marks[task] = mark
  if mark.is_ticked() or mark.date_by_hand is not none { set_added_after(edit event, task, false) }
  @events[id] = event
}

pub fn Series.tick(edit self, id: EventId, task: TaskId) {
  // The task keeps the deadline that its checklist showed, and the rest of its mark.
  claim if succeeds and (old self).row(id, task) returns was {
    @event(id).mark(task) == Mark { ..was.mark, ticked_for: was.due }
  }

  claim if succeeds { changes_one_mark(id, task, old self, self) }

  row = @row(id, task)
  @set_mark(id, task, Mark { ..row.mark, ticked_for: row.due })
}

pub fn Series.untick(edit self, id: EventId, task: TaskId) {
  claim if succeeds {
    @event(id).mark(task) == Mark { ..(old self).event(id).mark(task), ticked_for: none }
  }

  claim if succeeds { changes_one_mark(id, task, old self, self) }

  @set_mark(id, task, Mark { ..@row(id, task).mark, ticked_for: none })
}
