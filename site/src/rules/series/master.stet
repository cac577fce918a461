// Changes to the master, and how they flow into each event.
part of series

// Every change to the master is one of these.
pub type MasterChange =
  | add(parent: TaskId?, title: Text, lead: Lead, today: Day)
  | revise(id: TaskId, title: Text, lead: Lead)
  | move(id: TaskId, parent: TaskId?, before: TaskId?)
  | revise_and_move(id: TaskId, title: Text, lead: Lead, parent: TaskId?)
  | remove(id: TaskId)
  | promote(id: TaskId, today: Day)

// Returns the task that was changed.
pub fn Series.change_master(edit self, change: MasterChange) -> TaskId {
  claim if succeeds { respects_marks(old @events, self) }
  claim adds_only_own_deadlines(old self, @events)
  claim identical(@closed, old @closed)

  claim if succeeds { promotes_only(change, old @outline, @outline) }

  // A task can only be added after an event by arriving, and only if that event is over.
  claim if change is :add(_, _, _, today) | :promote(_, today) {
    coming_events_stay_ordinary(old @events, @events, today)
  } else {
    all_events_stay_ordinary(old @events, @events)
  }

  before = copy self
  id = @change_outline(change)
  @merge_namesakes(id)
  spec merged = self
  @keep_own_deadlines(before)
  if change is :add(_, _, _, today) | :promote(_, today) {
    @decide_where_added_after(id, before, today)
  }

  proof marks_stay_respected(old @events, merged, self)
  id
}

spec fn promotes_only(change: MasterChange, before: Outline, after: Outline) -> Bool {
  if change is :promote(id, _) and before.get(id) is some(task) {
    task.scope != :removed
      and (if task.scope is :one_off(own) { brings_nothing_back(own, before, after) })
  }
}

fn Series.change_outline(edit self, change: MasterChange) -> TaskId {
  claim if succeeds { promotes_only(change, old @outline, @outline) }
  claim identical(@events, old @events)

  // A deleted event's one-off tasks can't be seen, so they mustn't keep their names taken.
  @outline.keep_one_offs_of(@events.keys())
  match change {
    :add(parent, title, lead, _) => return @outline.add(parent, title, lead, :master)
    :revise(id, title, lead) => {
      @outline.revise(@task_in(:master, id).id, title, lead)
      id
    }
    :move(id, parent, before) => {
      @outline.move(@task_in(:master, id).id, parent, before)
      id
    }
    :revise_and_move(id, title, lead, parent) => {
      @outline.revise_and_move(@task_in(:master, id).id, title, lead, parent)
      id
    }
    :promote(id, _) => {
      if @outline.get(id)?.scope is some(:removed) { fail Refusal.no_such_task }
      @outline.promote(id)
      id
    }
    :remove(id) => {
      @outline.remove(@task_in(:master, id).id)
      id
    }
  }
}

// A master task takes on the marks and subtasks of the removed tasks that it stands in for, such as
// another event's one-off task of the same name. Otherwise that event would list both.
fn Series.merge_namesakes(edit self, id: TaskId) {
  claim if succeeds { respects_marks(old @events, self) }
  claim every event: EventId { brings_nothing_back(event, old @outline, @outline) }

  task = @outline.get(id) else return
  found = @outline.namesakes(id)
  if task.scope != :master or found.size == 1 { return }
  for event in @events.keys() {
    invariant respects_marks(old @events, self)
    invariant adds_no_mark(old @events, @events)
    invariant every other: EventId { brings_nothing_back(other, old @outline, @outline) }
    invariant are_namesakes(@outline, found)

    spec middle = self
    @merge_in(event, found)
    prove every other, was in old @events {
      @events.get(other) is some(now) and marks_follow_tasks(@outline, was, now)
    } by {
      if middle.events.get(other) is some(then) and @events.get(other) is some(now) {
        namesakes.marks_follow_on(event, middle.outline, @outline, was, then, now)
      }
    }
  }
}

fn Series.merge_in(edit self, id: EventId, found: [Task]) {
  proved require are_namesakes(@outline, found)
  claim if succeeds { respects_marks(old @events, self) }
  claim changes_only_own_tasks(id, none, old @outline, @outline) and identical(@closed, old @closed)
  claim every other, event in old @events {
    other == id or identical(@events.get(other), some(event))
  }

  edit event = @events.get(id) else fail Refusal.no_such_event
  namesakes.merge(edit @outline, edit event, found)
}

fn Series.keep_own_deadlines(edit self, before: Series) {
  proved require adds_no_mark(before.events, @events)
  claim moves_no_mark(old @events, @events) and adds_only_own_deadlines(before, @events)
  claim identical(@outline, old @outline) and identical(@closed, old @closed)

  changed = before.outline.tasks.filter(
    task => @outline.get(task.id) is some(now) and now.scope != task.scope
  )
  for id, was in before.events {
    invariant moves_no_mark(old @events, @events) and loses_no_mark(old @events, @events)
    invariant adds_only_own_deadlines(before, @events)

    if not changed.any(task => task.scope == :one_off(id)) { continue }
    edit event = @events.get(id) else fail Refusal.no_such_event
    own_deadlines.keep(before.rows(was), @outline, @closed, edit event)
  }
}
