// One series: an outline, the events that it's stamped out for, and the closed days it counts by.
import json { Json }
import ./checklist { Row, is_listed, schedule }
import ./closed_days { ClosedDays }
import ./days { ChosenDay, Day }
import ./event { Event, Mark, adds_nothing, loses_nothing }
import ./namesakes { are_namesakes, marks_follow_copy, marks_follow_tasks, marks_stay }
import ./origins { HasOrigin, has_true_origin }
import ./other_events { others_are_spared, spares_others }
import ./outline {
  EventId, Lead, Outline, Scope, Task, TaskId, brings_nothing_back, changes_only_own_tasks,
  changes_only_origins,
}
import ./own_deadlines { adds_only_dates, adds_only_deadlines }
import ./refusal { Refusal }

part series/master, series/events, series/marks, series/one_offs, series/mark_claims
part series/added_after, series/new_origins

// This isn't a count, since Undo would give a number out again, and a form that was still open on
// one series would save into another.
pub type SeriesId = Text

pub type Series {
  pub key id: SeriesId = "",
  pub name: Text,
  pub is_example: Bool = false,
  // This is random, and tells a calendar one series' entries from another's. A series from an
  // earlier version of the page has none, so that what it has exported keeps its ids.
  pub calendar_id: Text = "",
  pub closed: ClosedDays,
  pub readonly outline: Outline,
  pub readonly events: Map<EventId, Event>,
  pub readonly next_event_id: EventId,
}
  claim every id, event in @events { event.id == id and id < @next_event_id }
  claim every _, event in @events {
    every task, _ in event.marks { 0 <= task < @outline.tasks.size }
  }
  // Only a method that's meant to can change a tick, a date set by hand, a skip or a note.
  claim every method except [
    change_master,
    merge_namesakes,
    merge_in,
    keep_own_deadlines,
    add_one_off,
    revise_one_off,
    set_mark,
    tick,
    untick,
    take_off_checklist,
    remove_event,
  ] { keeps_marks(old @events, @events) }
  // Those that merge namesakes may move and combine marks, but only an edit of a mark can lose
  // anything.
  claim every method except [set_mark, tick, untick, take_off_checklist, remove_event] {
    loses_no_mark(old @events, @events)
  }
  // Nor do they make anything up. `change_master` has its own claim about the dates that it sets.
  claim every method except [
    set_mark,
    tick,
    untick,
    take_off_checklist,
    remove_event,
    change_master,
    keep_own_deadlines,
  ] { adds_no_mark(old @events, @events) }
  // What's put away is a date that has passed. An event that gets another is back in the week.
  claim every method { puts_away_no_new_date(old @events, @events) }
  // No task is added after an event, except by arriving in the master.
  claim every method except [change_master, decide_where_added_after] {
    all_events_stay_ordinary(old @events, @events)
  }
  // Every deadline counts from its event's date, so no change to a task or a mark may move that.
  claim every method except [revise_event] { moves_no_event(old @events, @events) }

pub Series is Json

// `id` is random, and serves as its calendar id too.
pub fn Series.new(name: Str, id: SeriesId = "") -> Series {
  Series {
    id,
    name,
    calendar_id: id,
    closed: ClosedDays(),
    outline: Outline(),
    events: Map(),
    next_event_id: 0,
  }
}

// Whether its numbers are ones that use of the page could reach.
pub fn Series.is_within_reach(self) -> Bool {
  is_nested = every at, task in @outline.tasks { task.depth <= at }
  is_nested and u32.of(@next_event_id) is not none
}

// Returns a new series that begins with a copy of another's master and closed days.
pub fn Series.new_like(source: Series, name: Str, id: SeriesId) -> Series {
  Series { ..Series(name, id: id), closed: source.closed, outline: source.outline.master_copy() }
}

pub fn Series.counted_by(self, closed: ClosedDays) -> Series { Series { ..self, closed } }

pub fn Series.rows(self, event: Event) -> List<Row> {
  // Whatever has become of the master, each tick and each date set by hand is there to be seen.
  claim if identical(@events.get(event.id), some(event)) {
    every task: TaskId { shows_mark(result, task, event.mark(task)) }
  }

  // The checklist is this series' own, with its master and its closed days.
  claim every id: TaskId { result.count(row => row.task.id == id) <= 1 }
  claim every task in @outline.tasks {
    if task.scope == :master or task.scope == :one_off(event.id) {
      result.any(row => row.task == task)
    }
  }

  claim every row in result { schedule(@outline, event, @closed).has(row) }

  rows = checklist.checklist(@outline, event, @closed)

  // This holds because the outline still has a task for every id that it has ever given out.
  prove every id in 0..@outline.tasks.size { shows_mark(rows, id, event.mark(id)) }

  rows
}

spec fn shows_mark(rows: [Row], task: TaskId, mark: Mark) -> Bool {
  mark.is_blank() or rows.any(row => row.task.id == task and row.mark == mark)
}

pub fn Series.row(self, id: EventId, task: TaskId) -> Row {
  found = @rows(@event(id)).first_where(row => row.task.id == task)
  found else fail Refusal.no_such_task
}

// A form can be out of date, if another tab has changed the task since it was opened.
fn Series.task_in(self, scope: Scope, id: TaskId) -> Task {
  task = @outline.get(id) else fail Refusal.no_such_task
  if task.scope != scope { fail Refusal.no_such_task }
  task
}
