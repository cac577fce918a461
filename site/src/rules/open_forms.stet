// Another tab can change the library while a form is open, or while this tab is frozen and its
// screen is out of date. Saving would then put old values back, removing would erase new ones, and
// either could land on another task or event that has got the same id.
//
// So a form or a control keeps an `Opened`, and gives it to `store.attempt` with an `Action`. All
// the checks are here, and a view makes none. The few forms that change the library as a whole call
// the functions at the end of this file.
import ./checklist { Row }
import ./days { ChosenDay, Day }
import ./draft { Draft, Side }
import ./event { Event, Mark }
import ./library { Library }
import ./origins { HasOrigin }
import ./outline { Outline, Task, TaskId }
import ./refusal { Refusal }
import ./series { Series, SeriesId }

// What a form or a control acts on, as it was on the screen. A task with no event is the master's.
pub data Opened { series: Series, event: Event? = none, task: Task? = none }

// What's entered in the form for a task's name and timing. The parent is kept whole, and not as an
// id, since it may be newer than the form.
pub data TaskFields { title: Text, days: Int?, side: Side, parent: Task? }

// Everything that the page can do within one series.
pub type Action =
  | save_task(TaskFields)
  | add_to_master(TaskFields)
  | remove_from_master(parent: Task?)
  | move_task(parent: TaskId?, before: TaskId?)
  | tick
  | untick
  | save_mark(entered: Mark?)
  | remove_from_checklist
  | add_events(dates: List<ChosenDay>, name: Text)
  | save_event(day: ChosenDay?, name: Text)
  | put_away(is_put_away: Bool)
  | delete_event
  | rename_series(name: Text)
  | keep_example

pub fn Opened.apply(self, edit series: Series, action: Action, today: Day) fails Refusal {
  // Nothing is done to a task, an event or a parent that only has the id of the one that was meant.
  claim if succeeds { @is_still_in(old series) }
  claim if succeeds and @parent_in(action) is some(task) { has_task(old series, task) }

  @check_still_in(series)
  match action {
    :save_task(fields) => {
      @check_task(series, fields.parent)
      _ = @draft(fields).save(edit series, today)
    }
    :add_to_master(fields) => {
      @check_task(series, fields.parent)
      _ = @draft(fields).promote(edit series, today)
    }
    :remove_from_master(parent) => @remove_from_master(edit series, parent)
    :move_task(parent, before) => {
      if parent is some(id) {
        _ = find_task(series, @series.outline.get(id) else fail Refusal.no_such_task)
      }

      _ = series.change_master(:move(@its_task().id, parent, before))
    }
    :tick => series.tick(@its_event().id, @its_task().id)
    :untick => series.untick(@its_event().id, @its_task().id)
    :save_mark(entered) => @save_mark(edit series, entered)
    :remove_from_checklist => @remove_from_checklist(edit series)
    :add_events(dates, name) => series.add_events(dates, name)
    :save_event(day, name) => {
      @check_event(series)
      series.revise_event(@its_event().id, day else fail Refusal.bad_date, name)
    }
    :put_away(is_put_away) => series.put_away(@its_event().id, is_put_away)
    :delete_event => @delete_event(edit series)
    :rename_series(name) => {
      if series.name != @series.name { fail Refusal.changed_elsewhere }
      series.name = name
    }
    :keep_example => series.is_example = false
  }
}

spec fn Opened.parent_in(self, action: Action) -> Task? {
  match action {
    :save_task(fields) | :add_to_master(fields) => fields.parent
    :remove_from_master(parent) => parent
    :move_task(some(id), _) => @series.outline.get(id)
    else => none
  }
}

// Whether the series has this very event, and not just one with its id.
spec fn has_event(series: Series, chosen: Event) -> Bool {
  series.events.get(chosen.id) is some(event) and event.is_same_as(chosen)
}

spec fn has_task(series: Series, chosen: Task) -> Bool {
  series.outline.get(chosen.id) is some(task) and task.is_same_as(chosen)
}

spec fn Opened.is_still_in(self, series: Series) -> Bool {
  (if @event is some(event) { has_event(series, event) })
    and (if @task is some(task) { has_task(series, task) })
}

// Returns an event that was on the screen, as it is now.
fn find_event(series: Series, chosen: Event) -> Event fails Refusal {
  claim succeeds == has_event(series, chosen)

  event = series.event(chosen.id)
  if not event.is_same_as(chosen) { fail Refusal.no_such_event }
  event
}

fn find_task(series: Series, chosen: Task) -> Task fails Refusal {
  claim succeeds == has_task(series, chosen)

  task = series.outline.get(chosen.id) else fail Refusal.no_such_task
  if not task.is_same_as(chosen) { fail Refusal.no_such_task }
  task
}

fn Opened.check_still_in(self, series: Series) fails Refusal {
  if @event is some(event) { _ = find_event(series, event) }
  if @task is some(task) { _ = find_task(series, task) }
}

fn Opened.its_event(self) -> Event fails Refusal { @event else fail Refusal.no_such_event }

fn Opened.its_task(self) -> Task fails Refusal { @task else fail Refusal.no_such_task }

// Returns the mark that its event had for its task.
pub fn Opened.mark(self) -> Mark {
  if @event is some(event) and @task is some(task) { event.mark(task.id) } else { Mark {} }
}

// Returns its task's row on its event's checklist, as that is in `series`.
pub fn Opened.row_in(self, series: Series) -> Row fails Refusal {
  @check_still_in(series)
  series.row(@its_event().id, @its_task().id)
}

// Follows an event, and its task, for a form's heading. Whatever has gone stays as it was last
// seen.
pub fn Opened.as_in(self, series: Series) -> Opened {
  claim if @event is some(was) {
    result.event is some(now) and (if now.is_same_as(was) returns is_same { is_same })
  }

  claim if @task is some(was) {
    result.task is some(now) and (if now.is_same_as(was) returns is_same { is_same })
  }

  event = find_event(series, @its_event()) catch _ { return self }
  row = @row_in(series) catch _ { return Opened { ..self, event } }
  Opened { series, event, task: row.task }
}

// Whether a mark has changed, other than by losing its tick.
fn has_news(now: Mark, was: Mark) -> Bool { now != was and now != Mark { ..was, ticked_for: none } }

spec fn holds_nothing_new(now: Mark, was: Mark) -> Bool {
  (now.ticked_for is none or now.ticked_for == was.ticked_for)
    and (now.date_by_hand, now.is_skipped, now.note) == (was.date_by_hand, was.is_skipped, was.note)
}

// Whether a task of `outline` was there when the form opened, with that name, timing and parent.
fn Opened.had(self, task: Task, outline: Outline) -> Bool {
  was = @series.outline.get(task.id) else return false
  if @series.outline.parent_of(was.id) is some(above) {
    if not (outline.parent_of(task.id) is some(now) and now.is_same_as(above)) { return false }
  }

  was.is_same_as(task)
    and was.scope == task.scope
    and draft.of_task(@series.outline, was) == draft.of_task(outline, task)
}

// Removing a task takes along the subtasks of its own kind.
fn Opened.check_subtasks(self, task: Task, outline: Outline) fails Refusal {
  going = outline.branch(task.id).filter(it => it.id != task.id and it.scope == task.scope)
  if not going.all(it => @had(it, outline)) { fail Refusal.changed_elsewhere }
}

pub fn Opened.draft(self, fields: TaskFields) -> Draft {
  TaskFields { title, days, side, parent } = fields
  Draft { id: @task?.id, only_for: @event?.id, parent: parent?.id, title, days, side }
}

// A one-off task can't be moved once it has been added.
pub fn Opened.has_fixed_parent(self) -> Bool { @event is not none and @task is not none }

// Refuses if the task or the chosen parent has been removed, or if the task has been changed.
fn Opened.check_task(self, series: Series, parent: Task?) fails Refusal {
  if parent is some(chosen) {
    is_removed = find_task(series, chosen).scope == :removed
    if is_removed and not @has_fixed_parent() { fail Refusal.no_such_task }
  }

  task = find_task(series, @task else return)
  if task.scope == :removed { fail Refusal.no_such_task }
  if not @had(task, series.outline) { fail Refusal.changed_elsewhere }
}

// Whether the form's task, event and parent are still as it shows them.
pub fn Opened.is_current(self, series: Series, parent: Task?) -> Bool {
  @check_still_in(series) catch _ { return false }
  @check_task(series, parent) catch _ { return false }
  true
}

fn Opened.remove_from_master(self, edit series: Series, parent: Task?) fails Refusal {
  @check_task(series, parent)
  task = find_task(series, @its_task())
  @check_subtasks(task, series.outline)
  _ = series.change_master(:remove(task.id))
}

// Saves a task's date set by hand, skip and note. The form has no tick, so that may have changed.
// `entered` is none if the date is missing.
fn Opened.save_mark(self, edit series: Series, entered: Mark?) fails Refusal {
  // It never erases a tick, or anything else that the form didn't show.
  claim if succeeds and @event is some(event) and @task is some(task) {
    if (old series).events.get(event.id)?.mark(task.id) is some(was) {
      was == Mark { ..event.mark(task.id), ticked_for: was.ticked_for }
        and entered is some(typed)
        and series.events.get(event.id)?.mark(task.id)
          == Mark { ..typed, ticked_for: was.ticked_for }
    }
  }

  saved = @row_in(series).mark
  typed = entered else fail Refusal.bad_date
  if saved != Mark { ..@mark(), ticked_for: saved.ticked_for } { fail Refusal.changed_elsewhere }
  mark = Mark { ..typed, ticked_for: saved.ticked_for }

  // Storing a blank mark would count as a change, and so leave nothing to redo.
  if mark != saved { series.set_mark(@its_event().id, @its_task().id, mark) }
}

// The form follows its task's name, so a new one doesn't count as a change.
fn Opened.remove_from_checklist(self, edit series: Series) fails Refusal {
  claim if succeeds and @event is some(event) and @task is some(task) {
    if (old series).events.get(event.id) is some(was) {
      holds_nothing_new(was.mark(task.id), event.mark(task.id))
    }
  }

  row = @row_in(series)
  (event, task) = (@its_event(), @its_task())
  if has_news(row.mark, @mark()) { fail Refusal.changed_elsewhere }
  if row.task.scope == :one_off(event.id) {
    if row.task.lead != task.lead { fail Refusal.changed_elsewhere }
    @check_subtasks(row.task, series.outline)
  }

  series.take_off_checklist(event.id, task.id)
}

fn Opened.check_event(self, series: Series) fails Refusal {
  event = @its_event()
  now = series.event(event.id)
  if (now.day, now.name) != (event.day, event.name) { fail Refusal.changed_elsewhere }
}

fn Opened.delete_event(self, edit series: Series) fails Refusal {
  claim if succeeds and @event is some(event) and (old series).events.get(event.id) is some(was) {
    every task, mark in was.marks { holds_nothing_new(mark, event.mark(task)) }
  }

  @check_event(series)
  event = @its_event()
  now = series.event(event.id)
  own = series.outline.tasks.filter(task => task.scope == :one_off(event.id))
  if now.is_put_away != event.is_put_away
      or now.marks.any((task, mark) => has_news(mark, event.mark(task)))
      or not own.all(task => @had(task, series.outline)) {
    fail Refusal.changed_elsewhere
  }

  series.remove_event(event.id)
}

// The closed days are the library's, and aren't lost.
pub fn Opened.delete_series(self, edit library: Library) fails Refusal {
  claim if succeeds and (old library).series.get(@series.id) is some(was) {
    was.name == @series.name and was.outline == @series.outline and was.events == @series.events
  }

  if library.get(@series.id) != @series.counted_by(library.closed) {
    fail Refusal.changed_elsewhere
  }

  library.remove(@series.id)
}

// This replaces the closed days too, so it's only for an example that's still the only series.
pub fn Opened.replace_example(
  self,
  edit library: Library,
  id: SeriesId,
  name: Str,
  keeps_plan: Bool,
) fails Refusal {
  claim every other, _ in (old library).series {
    other == @series.id or identical(library, old library)
  }

  claim if succeeds { (old library).series.get(@series.id) == @series }

  if library.get(@series.id) != @series or not library.is_example() {
    fail Refusal.changed_elsewhere
  }

  library =
    Library(if keeps_plan { Series.new_like(@series, name, id) } else { Series(name, id: id) })
}

// This is the one form that's opened on the whole library, and not on a series.
pub fn restore(edit library: Library, opened: Library, backup: Library) fails Refusal {
  if library != opened { fail Refusal.changed_elsewhere }
  library = backup
}
