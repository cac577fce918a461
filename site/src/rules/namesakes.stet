// Keeps a task from being listed twice where two of the same name and parent meet. It works for one
// event at a time. Other events may have kept the same removed tasks, so it never moves or changes
// one, and gives this event a copy in the new place.
import ./checklist { asks_for, is_listed }
import ./event { Event, Mark, adds_nothing, covers, loses_nothing }
import ./outline {
  EventId, Lead, Outline, Task, TaskId, brings_nothing_back, changes_only_own_tasks,
}
import ./refusal { Refusal }
import ./series { merge_added_after, stays_all_ordinary }

// What a merge may do. It changes nothing that another event counts on, and it loses no mark.
spec fn is_sound(plan: Outline, was: Event, outline: Outline, event: Event) -> Bool {
  (event.id, event.day, event.is_put_away) == (was.id, was.day, was.is_put_away)
    and changes_only_own_tasks(event.id, none, plan, outline)
    and loses_nothing(was, event)
    and adds_nothing(was, event)
    and stays_all_ordinary(was, event)
    and (every task, _ in event.marks { was.marks.has(task) or 0 <= task < outline.tasks.size })
}

// Whether each mark is on the task that had it. Only if the event no longer asks for that task may
// the mark be on another, which has the same name.
pub spec fn marks_follow_tasks(outline: Outline, was: Event, now: Event) -> Bool {
  opaque
  every id: TaskId { is_kept(was.mark(id), id, outline, now) }
}

// The same, where `to` goes on as `from`, whatever it's called now.
pub spec fn marks_follow_copy(
  outline: Outline,
  was: Event,
  now: Event,
  from: TaskId,
  to: TaskId,
) -> Bool {
  opaque
  every id: TaskId {
    is_kept(was.mark(id), if id == from { to } else { id }, outline, now)
  }
}

// Whether a mark is on this task, or on a namesake that has replaced it.
spec fn is_kept(mark: Mark, id: TaskId, outline: Outline, event: Event) -> Bool {
  if stands_in(event.mark(id), mark) { return true }
  task = outline.get(id) else return false
  not asks_for(task, event)
    and (any heir: TaskId {
      outline.have_same_name(id, heir) and covers(event.mark(heir), mark)
    })
}

// A task that goes on may gain from one that it replaces, but its own tick's deadline stands.
spec fn stands_in(now: Mark, was: Mark) -> Bool {
  covers(now, was) and (was.ticked_for is none or now.ticked_for == was.ticked_for)
}

pub spec fn marks_stay(was: Event, now: Event) -> Bool {
  every id: TaskId { stands_in(now.mark(id), was.mark(id)) }
}

pub proof fn marks_still_follow(outline: Outline, was: Event, middle: Event, now: Event) {
  require middle.id == now.id
    and marks_follow_tasks(outline, was, middle)
    and marks_stay(middle, now)
  claim marks_follow_tasks(outline, was, now)
}

// Two merges in a row do no more than one may.
pub proof fn marks_follow_on(
  own: EventId,
  plan: Outline,
  outline: Outline,
  was: Event,
  middle: Event,
  now: Event,
) {
  require middle.id == now.id and changes_only_own_tasks(own, none, plan, outline)
  require marks_follow_tasks(plan, was, middle) and marks_follow_tasks(outline, middle, now)
  claim marks_follow_tasks(outline, was, now)

  prove every id: TaskId { is_kept(was.mark(id), id, outline, now) } by {
    stays_kept(was.mark(id), id, plan, outline, middle, now)
  }
}

pub proof fn marks_follow_copy_on(
  plan: Outline,
  outline: Outline,
  was: Event,
  middle: Event,
  now: Event,
  from: TaskId,
  to: TaskId,
) {
  require middle.id == now.id and brings_nothing_back(now.id, plan, outline)
  require marks_follow_copy(plan, was, middle, from, to)
    and marks_follow_tasks(outline, middle, now)
  claim marks_follow_copy(outline, was, now, from, to)

  prove every id: TaskId {
    is_kept(was.mark(id), if id == from { to } else { id }, outline, now)
  } by {
    stays_kept(was.mark(id), if id == from { to } else { id }, plan, outline, middle, now)
  }
}

proof fn stays_kept(
  mark: Mark,
  id: TaskId,
  plan: Outline,
  outline: Outline,
  middle: Event,
  now: Event,
) {
  require middle.id == now.id and brings_nothing_back(now.id, plan, outline)
  require is_kept(mark, id, plan, middle) and marks_follow_tasks(outline, middle, now)
  claim is_kept(mark, id, outline, now)

  prove is_kept(middle.mark(id), id, outline, now)
}

pub spec fn are_namesakes(outline: Outline, tasks: [Task]) -> Bool {
  every a in tasks {
    every b in tasks { outline.have_same_name(a.id, b.id) }
  }
}

// Whether the event lists this task, or one that counts from it.
pub fn needs(outline: Outline, event: Event, id: TaskId) -> Bool {
  outline.branch(id).any(task => is_listed(task, event))
}

// A master task outlasts the event's own, and that outlasts one that it has only kept.
fn rank(task: Task, event: Event) -> Int {
  if task.scope == :master { 0 } else if task.scope == :one_off(event.id) { 1 } else { 2 }
}

// Has one of some namesakes take over from the others that the event needs.
pub fn merge(edit outline: Outline, edit event: Event, namesakes: [Task]) fails Refusal {
  proved require are_namesakes(outline, namesakes)
  claim is_sound(old outline, old event, outline, event)
  claim if succeeds { marks_follow_tasks(outline, old event, event) }

  needed = namesakes.filter(task => needs(outline, event, task.id))
  heir = needed.min_by(task => rank(task, event)) else return
  for task in needed {
    invariant is_sound(old outline, old event, outline, event)
    invariant marks_follow_tasks(outline, old event, event)

    if task.id == heir.id { continue }
    spec (plan, middle) = (outline, event)
    take_over(edit outline, edit event, task.id, heir.id)
    proof marks_follow_on(event.id, plan, outline, old event, middle, event)
  }
}

// Revises a task that other events need, by leaving it to them and giving this one a copy.
pub fn revise_copy(
  edit outline: Outline,
  edit event: Event,
  task: Task,
  title: Str,
  lead: Lead,
) -> TaskId {
  proved require outline.get(task.id)?.scope is some(:one_off(_))
  proved require every id, _ in event.marks { id < outline.tasks.size }
  claim is_sound(old outline, old event, outline, event)
  claim if succeeds {
    result == (old outline).tasks.size
      and marks_follow_copy(outline, old event, event, task.id, result)
  }

  heir = outline.add_copy(task, outline.parent_of(task.id)?.id, :one_off(event.id))
  outline.revise(heir, title, lead)
  take_over(edit outline, edit event, task.id, heir)
  heir
}

// Gives the heir a task's mark and its subtasks.
fn take_over(edit outline: Outline, edit event: Event, id: TaskId, heir: TaskId) fails Refusal {
  require 0 <= heir < outline.tasks.size
  spec names_match = (old outline).have_same_name(id, heir)
  spec is_copy =
    (old outline).get(id)?.scope is some(:one_off(_)) and not (old event).marks.has(heir)
  claim is_sound(old outline, old event, outline, event)
  claim if succeeds and names_match { marks_follow_tasks(outline, old event, event) }
  claim if succeeds and is_copy { marks_follow_copy(outline, old event, event, id, heir) }

  task = outline.get(id) else fail Refusal.no_such_task
  if task.scope == :master { return }
  merge_added_after(edit event, task, outline.get(heir) else fail Refusal.no_such_task)
  outline.retire(id, event.id)
  if not event.hand_over(id, heir) { fail Refusal.dates_clash(event, task.title) }
  for child in outline.children(id) {
    invariant is_sound(old outline, old event, outline, event)
    invariant if names_match { marks_follow_tasks(outline, old event, event) }
    invariant if is_copy { marks_follow_copy(outline, old event, event, id, heir) }

    if child.scope == :master or not needs(outline, event, child.id) { continue }
    spec (plan, middle) = (outline, event)
    carry(edit outline, edit event, child, heir)
    prove if names_match { marks_follow_tasks(outline, old event, event) } by {
      marks_follow_on(event.id, plan, outline, old event, middle, event)
    }

    prove if is_copy { marks_follow_copy(outline, old event, event, id, heir) } by {
      marks_follow_copy_on(plan, outline, old event, middle, event, id, heir)
    }
  }
}

// Hangs a subtask from its parent's heir, where it may meet a namesake of its own.
fn carry(edit outline: Outline, edit event: Event, child: Task, parent: TaskId) fails Refusal {
  proved require outline.get(child.id)?.title == child.title
  claim is_sound(old outline, old event, outline, event)
  claim if succeeds { marks_follow_tasks(outline, old event, event) }

  twin = twin_under(edit outline, event, child, parent)
  take_over(edit outline, edit event, child.id, twin)
  spec (plan, middle) = (outline, event)

  // The twin goes last, so that a subtask of the same rank that was there already outlasts it.
  merge(edit outline, edit event, outline.namesakes(twin).sorted_by(task => task.id == twin))
  proof marks_follow_on(event.id, plan, outline, old event, middle, event)
}

// Returns a task like this one, under another parent. Events share a removed one where they can, so
// that the outline doesn't grow with their number.
fn twin_under(edit outline: Outline, event: Event, task: Task, parent: TaskId) -> TaskId {
  claim changes_only_own_tasks(event.id, none, old outline, outline)
  claim if succeeds {
    outline.get(result) is some(twin) and twin.title == task.title
  }

  if task.scope == :one_off(event.id) { return outline.add_copy(task, parent, task.scope) }
  spare = outline.children(parent).first_where(other => {
    other.scope == :removed
      and (other.title, other.lead) == (task.title, task.lead)
      and not needs(outline, event, other.id)
  })

  spare?.id else outline.add_copy(task, parent, :removed)
}
