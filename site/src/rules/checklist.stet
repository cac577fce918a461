// Works out one event's dated checklist from the outline.
import ./closed_days { ClosedDays }
import ./days { Day }
import ./event { Event, Mark }
import ./outline { Outline, Task, TaskId }

pub type Status = open | done | skipped | added_after

pub data Row {
  task: Task,
  mark: Mark,
  // The day that the task counts from, which is its parent's deadline or the event's date.
  anchor: Day,
  due: Day,
  // Whether it's skipped, or is under a task that is.
  is_waived: Bool,
  is_added_after: Bool,
}

pub fn Row.status(self) -> Status {
  if @mark.is_ticked() { return :done }
  if @is_waived { :skipped } else if @is_added_after { :added_after } else { :open }
}

// The day that counting back gives, whether or not it's open.
pub fn Row.landing(self) -> Day { @anchor - @task.lead }

pub fn Row.is_calculated(self) -> Bool { @mark.date_by_hand is none and not @mark.is_ticked() }

pub fn Row.is_overdue(self, today: Day) -> Bool { @status() == :open and @due < today }

// Whether the outline, as it is now, asks for this task at this event.
pub fn asks_for(task: Task, event: Event) -> Bool {
  task.scope == :master or task.scope == :one_off(event.id)
}

// A task that has left the master stays on the checklist of an event that has marked it.
pub fn is_listed(task: Task, event: Event) -> Bool {
  asks_for(task, event) or not event.mark(task.id).is_blank()
}

// Returns a task's parent, if that's no longer on the event's checklist.
pub fn lost_parent(outline: Outline, event: Event, id: TaskId) -> Task? {
  parent = try outline.parent_of(id)
  if is_listed(parent, event) { none } else { parent }
}

// The rule for a deadline, as the brief gives it.
spec fn is_dated_rightly(row: Row, closed: ClosedDays) -> Bool {
  if row.mark.date_by_hand is some(day) { return row.due == day }
  if row.mark.ticked_for is some(day) { return row.due == day }
  landing = row.anchor - row.task.lead
  row.due <= landing
    and not closed.is_closed(row.due)
    and (every later: Day {
      if row.due < later <= landing { closed.is_closed(later) }
    })
}

fn row_for(task: Task, parent: Row?, event: Event, closed: ClosedDays) -> Row {
  claim is_dated_rightly(result, closed)

  mark = event.mark(task.id)
  anchor: Day = parent?.due else event.day
  due: Day = if mark.date_by_hand is some(day) {
    day
  } else if mark.ticked_for is some(day) {
    day
  } else {
    closed.last_open_day(anchor - task.lead)
  }

  is_waived = mark.is_skipped or (parent?.is_waived else false)
  Row { task, mark, anchor, due, is_waived, is_added_after: event.added_after.has(task.id) }
}

// Dates every task of the outline, in its order. That includes those that this event doesn't list,
// since one that it does list may count from them.
pub fn schedule(outline: Outline, event: Event, closed: ClosedDays) -> List<Row> {
  claim result.map(row => row.task) == outline.tasks
  claim every row in result {
    row.mark == event.mark(row.task.id) and is_dated_rightly(row, closed)
  }

  // A child counts from where its parent ended up.
  claim every at, row in result {
    row.anchor == if outline.parent_at(at) is some(parent) { result[parent].due } else { event.day }
  }

  // A task is waived if it's skipped, or its parent is waived.
  claim every at, row in result {
    row.is_waived
      == (row.mark.is_skipped
        or (outline.parent_at(at) is some(parent) and result[parent].is_waived))
  }

  // Being added after the event doesn't pass to subtasks.
  claim every row in result { row.is_added_after == event.added_after.has(row.task.id) }

  var rows = List<Row>()
  for at, task in outline.tasks {
    parent = outline.parent_at(at).map(position => rows[position])
    rows.push(row_for(task, parent, event, closed))
  }

  rows
}

pub fn checklist(outline: Outline, event: Event, closed: ClosedDays) -> List<Row> {
  // No task appears twice, and none that the event needs is missing.
  claim every id: TaskId { result.count(row => row.task.id == id) <= 1 }
  claim every task in outline.tasks {
    result.any(row => row.task == task)
      == (asks_for(task, event) or not event.mark(task.id).is_blank())
  }

  claim every row in result {
    row.mark == event.mark(row.task.id) and is_dated_rightly(row, closed)
  }

  claim every row in result { schedule(outline, event, closed).has(row) }

  // Nobody is given a deadline on a closed day, or one that leaves less time than the outline asks.
  claim every row in result {
    if row.is_calculated() {
      not closed.is_closed(row.due) and row.anchor - row.due >= row.task.lead
    }
  }

  rows = schedule(outline, event, closed)
  prove every id: TaskId { rows.count(row => row.task.id == id) <= 1 } by {
    prove rows.count(row => row.task.id == id) == outline.tasks.count(task => task.id == id)
  }

  rows.filter(row => is_listed(row.task, event))
}

// Tasks that are skipped, or were added after the event, count toward neither number.
pub data Progress { done: Int, total: Int }

pub fn progress(rows: [Row]) -> Progress {
  claim 0 <= result.done <= result.total
  claim result.total
    == rows.count(row => row.mark.is_ticked() or not (row.is_waived or row.is_added_after))

  done = rows.count(row => row.status() == :done)
  Progress { done, total: done + rows.count(row => row.status() == :open) }
}
