// When a master task replaces a one-off task, that event keeps its deadline.
import ./checklist { Row }
import ./closed_days { ClosedDays }
import ./days { ChosenDay }
import ./event { Entry, Event, Mark, loses_nothing, times_held }
import ./namesakes { marks_stay }
import ./outline { Outline, TaskId }
import ./refusal { Refusal }

pub spec fn adds_only_dates(before: Event, after: Event) -> Bool {
  every entry: Entry {
    times_held(after, entry) <= times_held(before, entry) or entry is :date(_)
  }
}

// Whether all that the marks have gained are dates on which the event's own tasks were due.
pub spec fn adds_only_deadlines(rows: [Row], before: Event, after: Event) -> Bool {
  every entry: Entry {
    times_held(after, entry) <= times_held(before, entry)
      or (entry is :date(day)
        and (any row in rows { row.task.scope == :one_off(before.id) and row.due == day }))
  }
}

// Sets a date by hand wherever such a deadline would move. `rows` is the checklist as it was before
// the master changed.
pub fn keep(rows: [Row], outline: Outline, closed: ClosedDays, edit event: Event) fails Refusal {
  claim only_sets_dates(rows, outline, old event, event)

  // A parent goes first, since keeping its deadline may be enough to keep its subtasks'.
  own = rows.filter(row => row.task.scope == :one_off(event.id)).sorted_by(row => row.task.depth)
  for was in own {
    invariant only_sets_dates(rows, outline, old event, event)

    if outline.get(was.task.id)?.scope is some(:one_off(_)) { continue }
    heir = outline.master_in_place_of(was.task.id) else continue
    found = checklist.schedule(outline, event, closed).first_where(row => row.task.id == heir)
    now = found else panic("a schedule has every task")
    if not now.is_calculated() or now.due == was.due { continue }
    day = ChosenDay.of(was.due) else fail Refusal.deadline_out_of_range(event, now.task.title)
    event.marks[heir] = Mark { ..now.mark, date_by_hand: day }
  }
}

spec fn only_sets_dates(rows: [Row], outline: Outline, before: Event, after: Event) -> Bool {
  identical(after, Event { ..before, marks: after.marks })
    and marks_stay(before, after)
    and (every task, _ in after.marks { before.marks.has(task) or 0 <= task < outline.tasks.size })
    and loses_nothing(before, after)
    and adds_only_deadlines(rows, before, after)
}
