// One series: an outline, the events that it's stamped out for, and the closed days it counts by.
import json { Json }
import ./checklist { Row }
import ./closed_days { ClosedDays }
import ./days { ChosenDay, Day }
import ./event { Event, Mark, adds_nothing, loses_nothing }
import ./namesakes { are_namesakes, marks_follow_copy, marks_follow_tasks, marks_stay }
import ./origins { HasOrigin, has_true_origin }
import ./other_events { others_are_spared, spares_others }
import ./outline {
  EventId, Lead, Outline, Scope, Task, TaskId, brings_nothing_back, changes_only,
  changes_only_origins,
}
import ./own_deadlines { adds_only_dates, adds_only_deadlines }
import ./past_events { gains_only_coming, hides_no_moved_row, owes_all, still_owes_all }
import ./refusal { Refusal }

// This isn't a count, since Undo would give a number out again, and a form that was still open on
// one series would save into another.
pub type SeriesId = Text

pub type Series {
  pub key id: SeriesId = "",
  pub name: Text,
  pub is_example: Bool = false,
  // This is random, and tells a calendar one series' entries from another's. A series from an
  // earlier version of the page has none, so that what it has exported keeps its ids.
  pub calendar_id: Text = "",
  pub closed: ClosedDays,
  pub readonly outline: Outline,
  pub readonly events: Map<EventId, Event>,
  pub readonly next_event_id: EventId,
}
  claim every id, event in @events { event.id == id and id < @next_event_id }
  claim every _, event in @events {
    every task, _ in event.marks { 0 <= task < @outline.tasks.size }
  }
  // Only a method that's meant to can change a tick, a date set by hand, a skip or a note.
  claim every method except [
    change_master,
    merge_namesakes,
    merge_in,
    keep_own_deadlines,
    add_one_off,
    revise_one_off,
    set_mark,
    tick,
    untick,
    remove_one_off,
    remove_event,
  ] { keeps_marks(old @events, @events) }
  // Those that merge namesakes may move and combine marks, but only an edit of a mark can lose
  // anything.
  claim every method except [set_mark, tick, untick, remove_one_off, remove_event] {
    loses_no_mark(old @events, @events)
  }
  // Nor do they make anything up. `change_master` has its own claim about the dates that it sets.
  claim every method except [
    set_mark,
    tick,
    untick,
    remove_one_off,
    remove_event,
    change_master,
    keep_own_deadlines,
  ] { adds_no_mark(old @events, @events) }
  // What's put away is a date that has passed. An event that gets another is back in the week.
  claim every method { hides_no_new_date(old @events, @events) }
  // An event on a new date owes every task, and goes on doing so until the master changes.
  claim every method except [change_master, hand_out] { lets_no_event_off(old @events, @events) }
  // Every deadline counts from its event's date, so no change to a task or a mark may move that.
  claim every method except [revise_event] { moves_no_event(old @events, @events) }

pub Series is Json

spec fn keeps_marks(before: Map<EventId, Event>, after: Map<EventId, Event>) -> Bool {
  every id, event in before {
    after.get(id) is some(now) and identical(now.marks, event.marks)
  }
}

pub spec fn loses_no_mark(before: Map<EventId, Event>, after: Map<EventId, Event>) -> Bool {
  every id, event in before { after.get(id) is some(now) and loses_nothing(event, now) }
}

pub spec fn adds_no_mark(before: Map<EventId, Event>, after: Map<EventId, Event>) -> Bool {
  every id, event in before { after.get(id) is some(now) and adds_nothing(event, now) }
}

pub spec fn adds_only_own_deadlines(before: Series, after: Map<EventId, Event>) -> Bool {
  every id, event in before.events {
    after.get(id) is some(now)
      and adds_only_dates(event, now)
      and (if before.rows(event) returns rows { adds_only_deadlines(rows, event, now) })
  }
}

spec fn moves_no_mark(before: Map<EventId, Event>, after: Map<EventId, Event>) -> Bool {
  every id, event in before { after.get(id) is some(now) and marks_stay(event, now) }
}

spec fn hides_no_new_date(before: Map<EventId, Event>, after: Map<EventId, Event>) -> Bool {
  every id, event in after {
    if event.is_put_away { before.get(id)?.day == event.day }
  }
}

spec fn lets_no_event_off(before: Map<EventId, Event>, after: Map<EventId, Event>) -> Bool {
  every id, now in after {
    if before.get(id) is some(was) and was.day == now.day {
      still_owes_all(was, now)
    } else {
      owes_all(now)
    }
  }
}

spec fn lets_off_only_past(
  before: Map<EventId, Event>,
  after: Map<EventId, Event>,
  today: Day,
) -> Bool {
  every id, was in before {
    was.day < today or (after.get(id) is some(now) and still_owes_all(was, now))
  }
}

// Whether no deadline has moved to today or later, and been left "Added after this event".
pub spec fn hides_no_moved_task(before: Series, after: Series, today: Day) -> Bool {
  every id, now in after.events {
    if before.events.get(id) is some(was) { hides_no_move_in(before, was, after, now, today) }
  }
}

spec fn hides_no_move_in(
  before: Series,
  was: Event,
  after: Series,
  now: Event,
  today: Day,
) -> Bool {
  if before.rows(was) returns earlier and after.rows(now) returns rows {
    hides_no_moved_row(earlier, rows, today)
  }
}

// Whether the events are as they were, but for owing tasks that are due today or later.
pub spec fn owes_only_coming(before: Map<EventId, Event>, after: Series, today: Day) -> Bool {
  after.events.keys() == before.keys()
    and (every id, was in before {
      after.events.get(id) is some(now)
        and gains_only_coming(was, now, after.outline, after.closed, today)
    })
}

spec fn moves_no_event(before: Map<EventId, Event>, after: Map<EventId, Event>) -> Bool {
  every id, event in before {
    if after.get(id) is some(now) { now.day == event.day }
  }
}

// Rule 2, for every event. No mark is lost, none leaves a task that's still wanted, and none goes
// to a task of another name.
pub spec fn respects_marks(before: Map<EventId, Event>, after: Series) -> Bool {
  loses_no_mark(before, after.events)
    and (every id, event in before {
      after.events.get(id) is some(now) and marks_follow_tasks(after.outline, event, now)
    })
}

// Whether each of an event's marks is on its task, or on the namesake that has replaced it, once
// its one-off task has been saved. That has its old id, or else one that no task had.
pub spec fn respects_own_marks(
  id: EventId,
  task: TaskId,
  saved: TaskId,
  before: Series,
  after: Series,
) -> Bool {
  (saved == task or saved == before.outline.tasks.size)
    and before.events.get(id) is some(was)
    and after.events.get(id) is some(now)
    and marks_follow_copy(after.outline, was, now, task, saved)
}

pub proof fn own_marks_stay_respected(
  id: EventId,
  task: TaskId,
  saved: TaskId,
  before: Series,
  middle: Series,
  after: Series,
) {
  require respects_own_marks(id, task, saved, before, middle)
    and respects_marks(middle.events, after)
  require brings_nothing_back(id, middle.outline, after.outline)
  claim respects_own_marks(id, task, saved, before, after)

  if before.events.get(id) is some(was)
      and middle.events.get(id) is some(then)
      and after.events.get(id) is some(now) {
    namesakes.marks_follow_copy_on(middle.outline, after.outline, was, then, now, task, saved)
  }
}

pub spec fn Series.is_own_or_removed(self, id: EventId, task: TaskId) -> Bool {
  @outline.get(task) is some(found) and (found.scope == :one_off(id) or found.scope == :removed)
}

proof fn marks_stay_respected(before: Map<EventId, Event>, middle: Series, after: Series) {
  require respects_marks(before, middle) and identical(middle.outline, after.outline)
  require moves_no_mark(middle.events, after.events) and loses_no_mark(middle.events, after.events)
  claim respects_marks(before, after)

  prove every id, was in before {
    after.events.get(id) is some(now) and marks_follow_tasks(after.outline, was, now)
  } by {
    if middle.events.get(id) is some(then) and after.events.get(id) is some(now) {
      namesakes.marks_still_follow(after.outline, was, then, now)
    }
  }
}

pub fn Series.new(name: Str) -> Series {
  Series { name, closed: ClosedDays(), outline: Outline(), events: Map(), next_event_id: 0 }
}

// Whether its numbers are ones that use of the page could reach.
pub fn Series.is_within_reach(self) -> Bool {
  is_nested = every at, task in @outline.tasks { task.depth <= at }
  is_nested and u32.of(@next_event_id) is not none
}

// Returns a series with no events, which may have this one's master and closed days.
pub fn Series.successor(self, name: Str, id: SeriesId, keeps_plan: Bool) -> Series {
  blank = Series { ..Series(name), id, calendar_id: id }
  if keeps_plan {
    Series { ..blank, closed: @closed, outline: @outline.master_copy() }
  } else {
    blank
  }
}

pub fn Series.counted_by(self, closed: ClosedDays) -> Series { Series { ..self, closed } }

pub fn Series.events_by_date(self) -> List<Event> {
  claim is_permutation(result, @events.values())
  claim every at in 1..result.size { result[at - 1].day <= result[at].day }
  claim every later in 0..result.size {
    every earlier in 0..later { result[earlier].id != result[later].id }
  }

  @events.values().sorted_by(event => event.day)
}

pub fn Series.event_on(self, day: Day) -> Event? {
  @events.values().first_where(event => event.day == day)
}

pub fn Series.rows(self, event: Event) -> List<Row> {
  // Whatever has become of the master, each tick and each date set by hand is there to be seen.
  claim if identical(@events.get(event.id), some(event)) {
    every task: TaskId { shows_mark(result, task, event.mark(task)) }
  }

  // The checklist is this series' own, with its master and its closed days.
  claim every id: TaskId { result.count(row => row.task.id == id) <= 1 }
  claim every task in @outline.tasks {
    if task.scope == :master or task.scope == :one_off(event.id) {
      result.any(row => row.task == task)
    }
  }

  claim every row in result { checklist.schedule(@outline, event, @closed).has(row) }

  rows = checklist.checklist(@outline, event, @closed)

  // This holds because the outline still has a task for every id that it has ever given out.
  prove every id in 0..@outline.tasks.size { shows_mark(rows, id, event.mark(id)) }

  rows
}

spec fn shows_mark(rows: [Row], task: TaskId, mark: Mark) -> Bool {
  mark.is_blank() or rows.any(row => row.task.id == task and row.mark == mark)
}

// Every change to the master is one of these.
pub type MasterChange =
  | add(parent: TaskId?, title: Text, lead: Lead, today: Day)
  | revise(id: TaskId, title: Text, lead: Lead)
  | move(id: TaskId, parent: TaskId?, before: TaskId?)
  | revise_and_move(id: TaskId, title: Text, lead: Lead, parent: TaskId?)
  | remove(id: TaskId)
  | promote(id: TaskId, today: Day)

// Returns the task that was changed.
pub fn Series.change_master(edit self, change: MasterChange) -> TaskId {
  claim if succeeds { respects_marks(old @events, self) }
  claim adds_only_own_deadlines(old self, @events)
  claim identical(@closed, old @closed)

  claim if succeeds { promotes_only(change, old @outline, @outline) }

  // Only a task's arrival can let an event off, and only one that's over.
  claim if change is :add(_, _, _, today) | :promote(_, today) {
    lets_off_only_past(old @events, @events, today)
  } else {
    lets_no_event_off(old @events, @events)
  }

  before = copy self
  id = @change_outline(change)
  @merge_namesakes(id)
  spec merged = self
  @keep_own_deadlines(before)
  if change is :add(_, _, _, today) | :promote(_, today) { @hand_out(id, before, today) }
  proof marks_stay_respected(old @events, merged, self)
  id
}

spec fn promotes_only(change: MasterChange, before: Outline, after: Outline) -> Bool {
  if change is :promote(id, _) and before.get(id) is some(task) {
    task.scope != :removed
      and (if task.scope is :one_off(own) { brings_nothing_back(own, before, after) })
  }
}

fn Series.change_outline(edit self, change: MasterChange) -> TaskId {
  claim if succeeds { promotes_only(change, old @outline, @outline) }
  claim identical(@events, old @events)

  // A deleted event's one-off tasks can't be seen, so they mustn't keep their names taken.
  @outline.keep_one_offs_of(@events.keys())
  match change {
    :add(parent, title, lead, _) => return @outline.add(parent, title, lead, :master)
    :revise(id, title, lead) => {
      @outline.revise(@task_in(:master, id).id, title, lead)
      id
    }
    :move(id, parent, before) => {
      @outline.move(@task_in(:master, id).id, parent, before)
      id
    }
    :revise_and_move(id, title, lead, parent) => {
      @outline.revise_and_move(@task_in(:master, id).id, title, lead, parent)
      id
    }
    :promote(id, _) => {
      if @outline.get(id)?.scope is some(:removed) { fail Refusal.no_such_task }
      @outline.promote(id)
      id
    }
    :remove(id) => {
      @outline.remove(@task_in(:master, id).id)
      id
    }
  }
}

// A form can be out of date, if another tab has changed the task since it was opened.
fn Series.task_in(self, scope: Scope, id: TaskId) -> Task {
  task = @outline.get(id) else fail Refusal.no_such_task
  if task.scope != scope { fail Refusal.no_such_task }
  task
}

// A master task takes on the marks and subtasks of the removed tasks that it stands in for, such as
// another event's one-off task of the same name. Otherwise that event would list both.
fn Series.merge_namesakes(edit self, id: TaskId) {
  claim if succeeds { respects_marks(old @events, self) }
  claim every event: EventId { brings_nothing_back(event, old @outline, @outline) }

  task = @outline.get(id) else return
  found = @outline.namesakes(id)
  if task.scope != :master or found.size == 1 { return }
  for event in @events.keys() {
    invariant respects_marks(old @events, self)
    invariant adds_no_mark(old @events, @events)
    invariant every other: EventId { brings_nothing_back(other, old @outline, @outline) }
    invariant are_namesakes(@outline, found)

    spec middle = self
    @merge_in(event, found)
    prove every other, was in old @events {
      @events.get(other) is some(now) and marks_follow_tasks(@outline, was, now)
    } by {
      if middle.events.get(other) is some(then) and @events.get(other) is some(now) {
        namesakes.marks_follow_on(event, middle.outline, @outline, was, then, now)
      }
    }
  }
}

fn Series.merge_in(edit self, id: EventId, found: [Task]) {
  proved require are_namesakes(@outline, found)
  claim if succeeds { respects_marks(old @events, self) }
  claim changes_only(id, none, old @outline, @outline) and identical(@closed, old @closed)
  claim every other, event in old @events {
    other == id or identical(@events.get(other), some(event))
  }

  edit event = @events.get(id) else fail Refusal.no_such_event
  namesakes.merge(edit @outline, edit event, found)
}

fn Series.keep_own_deadlines(edit self, before: Series) {
  proved require adds_no_mark(before.events, @events)
  claim moves_no_mark(old @events, @events) and adds_only_own_deadlines(before, @events)
  claim identical(@outline, old @outline) and identical(@closed, old @closed)

  changed = before.outline.tasks.filter(
    task => @outline.get(task.id) is some(now) and now.scope != task.scope
  )
  for id, was in before.events {
    invariant moves_no_mark(old @events, @events) and loses_no_mark(old @events, @events)
    invariant adds_only_own_deadlines(before, @events)

    if not changed.any(task => task.scope == :one_off(id)) { continue }
    edit event = @events.get(id) else fail Refusal.no_such_event
    own_deadlines.keep(before.rows(was), @outline, @closed, edit event)
  }
}

// Gives each event a task that's new to the master.
fn Series.hand_out(edit self, task: TaskId, before: Series, today: Day) {
  proved require lets_off_only_past(before.events, @events, today)
  claim lets_off_only_past(before.events, @events, today)
  claim identical(@outline, old @outline) and identical(@closed, old @closed)

  earlier = @outline.namesakes(task).filter_map(namesake => before.outline.get(namesake.id))
  for id, was in before.events {
    invariant lets_off_only_past(before.events, @events, today)

    edit event = @events.get(id) else fail Refusal.no_such_event
    past_events.receive(edit event, task, was, earlier, @outline, @closed, today)
  }
}

// Whether each task and event is the one that had its id before, or else is new and has this
// origin.
pub spec fn has_true_origins(before: Series, after: Series, origin: Str) -> Bool {
  outline.has_true_origins(before.outline, after.outline, origin)
    and (every id, now in after.events { has_true_origin(before.events.get(id), now, origin) })
}

pub proof fn origins_stay_true(
  before: Series,
  middle: Series,
  after: Series,
  origin: Str,
  today: Day,
) {
  require has_true_origins(before, middle, origin) and identical(middle.outline, after.outline)
  require owes_only_coming(middle.events, after, today)
  claim has_true_origins(before, after, origin)
}

// Gives `origin` to the tasks and events that are new since `before`. The others keep theirs, even
// if it was only a name or a date that has now changed.
pub fn Series.record_origins(edit self, before: Series, origin: Str) {
  claim has_true_origins(before, self, origin)
  claim changes_only_origins(old @outline, @outline) and @events.keys() == (old @events).keys()
  claim every id, was in old @events {
    @events.get(id) is some(now) and identical(now, Event { ..was, origin: now.origin })
  }

  @outline.record_origins(before.outline, origin)
  for id, edit event in @events { event.record_origin(before.events.get(id), origin) }
}

// Finishes any change that can move a deadline. `before` is this series as it was, and `closed` has
// the days that it counts by from now on.
pub fn Series.recount(edit self, before: Series, closed: ClosedDays, today: Day) {
  claim hides_no_moved_task(before, self, today) and owes_only_coming(old @events, self, today)
  claim identical(self, Series { ..old self, closed, events: @events })

  @closed = closed
  has_same_plan = @outline == before.outline and @closed == before.closed
  for id, was in before.events {
    invariant owes_only_coming(old @events, self, today)
    invariant every other, event in old @events {
      not _rest.has(other) or identical(@events.get(other), some(event))
    }

    invariant every other, done in before.events {
      _rest.has(other)
        or (if @events.get(other) is some(now) { hides_no_move_in(before, done, self, now, today) })
    }

    edit event = @events.get(id) else continue
    if has_same_plan and event == was {
      proof past_events.deadlines_stay(@outline, was, event, @closed)
    } else if past_events.hides_coming_task(event, @outline, @closed, today) {
      past_events.owe_moved(edit event, before.rows(was), @outline, @closed, today)
    }

    prove hides_no_move_in(before, was, self, event, today)
  }
}

pub fn Series.add_event(edit self, day: ChosenDay, name: Str) -> EventId {
  if @event_on(day) is not none { fail Refusal.day_taken }
  id = @next_event_id
  @next_event_id += 1
  @events[id] = Event { id, day, name }
  id
}

pub fn Series.skip_event_ids_below(edit self, id: EventId) {
  @next_event_id = max(@next_event_id, id)
}

// Passes over the dates that have an event already, unless they all do.
pub fn Series.add_events(edit self, dates: [ChosenDay], name: Str) {
  free = dates.filter(day => @event_on(day) is none)
  if free.is_empty() { fail Refusal.day_taken }
  for day in free { _ = @add_event(day, name) }
}

pub fn Series.event(self, id: EventId) -> Event { @events.get(id) else fail Refusal.no_such_event }

pub fn Series.revise_event(edit self, id: EventId, day: ChosenDay, name: Str) {
  if @event_on(day) is some(other) and other.id != id { fail Refusal.day_taken }
  was = @event(id)
  @events[id] = if day == was.day {
    Event { ..was, name }
  } else {
    Event { ..was, day, name, is_put_away: false, added_after: Set() }
  }
}

pub fn Series.put_away(edit self, id: EventId, is_put_away: Bool) {
  @events[id] = Event { ..@event(id), is_put_away }
}

pub fn Series.remove_event(edit self, id: EventId) {
  claim every other, event in old @events {
    other == id or identical(@events.get(other), some(event))
  }

  @events.retain((other, _) => other != id)
}

spec fn changes_one_mark(id: EventId, task: TaskId, before: Series, after: Series) -> Bool {
  every event_id, was in before.events {
    after.events.get(event_id) is some(now)
      and (every other: TaskId {
        (event_id == id and other == task) or now.mark(other) == was.mark(other)
      })
  }
}

pub fn Series.set_mark(edit self, id: EventId, task: TaskId, mark: Mark) {
  claim if succeeds { @event(id).mark(task) == mark }

  // Each date keeps its own exceptions.
  claim every other, event in old @events { other == id or @events.get(other) == event }
  claim if succeeds {
    every other: TaskId {
      other == task or @event(id).mark(other) == (old self).event(id).mark(other)
    }
  }

  // A tick or a date set by hand makes a task an ordinary one, and a skip or a note doesn't.
  claim if succeeds {
    every other: TaskId {
      @event(id).added_after.has(other)
        == ((old self).event(id).added_after.has(other)
          and (other != task or (mark.ticked_for is none and mark.date_by_hand is none)))
    }
  }

  if not 0 <= task < @outline.tasks.size { fail Refusal.no_such_task }
  var event = @event(id)
  event.marks[task] = mark
  if mark.is_ticked() or mark.date_by_hand is not none { event.set_added_after(task, false) }
  @events[id] = event
}

pub fn Series.row(self, id: EventId, task: TaskId) -> Row {
  found = @rows(@event(id)).first_where(row => row.task.id == task)
  found else fail Refusal.no_such_task
}

pub fn Series.tick(edit self, id: EventId, task: TaskId) {
  // The task keeps the deadline that its checklist showed, and the rest of its mark.
  claim if succeeds and (old self).row(id, task) returns was {
    @event(id).mark(task) == Mark { ..was.mark, ticked_for: was.due }
  }

  claim if succeeds { changes_one_mark(id, task, old self, self) }

  row = @row(id, task)
  @set_mark(id, task, Mark { ..row.mark, ticked_for: row.due })
}

pub fn Series.untick(edit self, id: EventId, task: TaskId) {
  claim if succeeds {
    @event(id).mark(task) == Mark { ..(old self).event(id).mark(task), ticked_for: none }
  }

  claim if succeeds { changes_one_mark(id, task, old self, self) }

  @set_mark(id, task, Mark { ..@row(id, task).mark, ticked_for: none })
}

pub fn Series.add_one_off(
  edit self,
  id: EventId,
  parent: TaskId?,
  title: Str,
  lead: Lead,
) -> TaskId {
  claim if succeeds { spares_others(id, old self, self) }
  claim if succeeds {
    respects_marks(old @events, self) and @is_own_or_removed(id, result)
  }

  task = @outline.add(parent, title, lead, :one_off(@event(id).id))
  @merge_in(id, @outline.namesakes(task))
  proof others_are_spared(id, none, old self, self)
  task
}

// Returns the task's id, which is a new one if another event shared the task.
pub fn Series.revise_one_off(
  edit self,
  id: EventId,
  task: TaskId,
  title: Str,
  lead: Lead,
) -> TaskId {
  claim if succeeds { spares_others(id, old self, self) }
  claim if succeeds {
    respects_own_marks(id, task, result, old self, self) and @is_own_or_removed(id, result)
  }

  found = @task_in(:one_off(id), task)

  // An earlier version of the page could turn a task that one event had kept into another's one-off
  // task, so a saved series may have one that two events share.
  is_shared = @events.any((other, event) => other != id and namesakes.needs(@outline, event, task))
  edit event = @events.get(id) else fail Refusal.no_such_event
  var own = task
  if is_shared {
    own = namesakes.revise_copy(edit @outline, edit event, found, title, lead)
  } else {
    @outline.revise(task, title, lead)
  }

  spec revised = self
  @merge_in(id, @outline.namesakes(own))
  proof own_marks_stay_respected(id, task, own, old self, revised, self)
  proof others_are_spared(id, if is_shared { none } else { some(task) }, old self, self)
  own
}

// Takes a task that isn't in the master off one event's checklist, along with its mark.
pub fn Series.remove_one_off(edit self, id: EventId, task: TaskId) {
  claim if succeeds { spares_others(id, old self, self) }

  claim if succeeds { changes_one_mark(id, task, old self, self) }

  // A master task would stay on the checklist, and only lose its mark.
  claim if (old @outline).get(task)?.scope is some(:master) { fails }

  listed = @row(id, task).task
  prove @outline.tasks.has(listed) and @outline.get(task) == listed
  if listed.scope == :master { fail Refusal.changed_elsewhere }
  if listed.scope == :one_off(id) { @outline.remove(task) }
  @set_mark(id, task, Mark {})
  proof others_are_spared(id, none, old self, self)
}
