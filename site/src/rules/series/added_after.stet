// The tasks that a checklist lists as "Added after this event".
part of series

spec fn lets_no_event_off(before: Map<EventId, Event>, after: Map<EventId, Event>) -> Bool {
  every id, now in after {
    if before.get(id) is some(was) and was.day == now.day {
      still_owes_all(was, now)
    } else {
      owes_all(now)
    }
  }
}

spec fn lets_off_only_past(
  before: Map<EventId, Event>,
  after: Map<EventId, Event>,
  today: Day,
) -> Bool {
  every id, was in before {
    was.day < today or (after.get(id) is some(now) and still_owes_all(was, now))
  }
}

// Whether no deadline has moved to today or later, and been left "Added after this event".
pub spec fn hides_no_moved_task(before: Series, after: Series, today: Day) -> Bool {
  every id, now in after.events {
    if before.events.get(id) is some(was) { hides_no_move_in(before, was, after, now, today) }
  }
}

spec fn hides_no_move_in(
  before: Series,
  was: Event,
  after: Series,
  now: Event,
  today: Day,
) -> Bool {
  if before.rows(was) returns earlier and after.rows(now) returns rows {
    hides_no_moved_row(earlier, rows, today)
  }
}

// Whether the events are as they were, but for owing tasks that are due today or later.
pub spec fn owes_only_coming(before: Map<EventId, Event>, after: Series, today: Day) -> Bool {
  after.events.keys() == before.keys()
    and (every id, was in before {
      after.events.get(id) is some(now)
        and gains_only_coming(was, now, after.outline, after.closed, today)
    })
}

// Gives each event a task that's new to the master.
fn Series.hand_out(edit self, task: TaskId, before: Series, today: Day) {
  proved require lets_off_only_past(before.events, @events, today)
  claim lets_off_only_past(before.events, @events, today)
  claim identical(@outline, old @outline) and identical(@closed, old @closed)

  earlier = @outline.namesakes(task).filter_map(namesake => before.outline.get(namesake.id))
  for id, was in before.events {
    invariant lets_off_only_past(before.events, @events, today)

    edit event = @events.get(id) else fail Refusal.no_such_event
    past_events.receive(edit event, task, was, earlier, @outline, @closed, today)
  }
}

// Finishes any change that can move a deadline. `before` is this series as it was, and `closed` has
// the days that it counts by from now on.
pub fn Series.recount(edit self, before: Series, closed: ClosedDays, today: Day) {
  claim hides_no_moved_task(before, self, today) and owes_only_coming(old @events, self, today)
  claim identical(self, Series { ..old self, closed, events: @events })

  @closed = closed
  has_same_plan = @outline == before.outline and @closed == before.closed
  for id, was in before.events {
    invariant owes_only_coming(old @events, self, today)
    invariant every other, event in old @events {
      not _rest.has(other) or identical(@events.get(other), some(event))
    }

    invariant every other, done in before.events {
      _rest.has(other)
        or (if @events.get(other) is some(now) { hides_no_move_in(before, done, self, now, today) })
    }

    edit event = @events.get(id) else continue
    if has_same_plan and event == was {
      proof past_events.deadlines_stay(@outline, was, event, @closed)
    } else if past_events.hides_coming_task(event, @outline, @closed, today) {
      past_events.owe_moved(edit event, before.rows(was), @outline, @closed, today)
    }

    prove hides_no_move_in(before, was, self, event, today)
  }
}
