// Keeps a task from being listed twice where two of the same name and parent meet. It works for one
// event at a time. Other events may have kept the same removed tasks, so it never moves or changes
// one, and gives this event a copy in the new place.
import ./checklist { is_listed }
import ./event { Event, has_same_marks }
import ./outline { Lead, Outline, Task, TaskId, changes_only }
import ./refusal { Refusal }

// What a merge may do. It changes nothing that another event counts on, and it loses no mark.
spec fn is_sound(plan: Outline, was: Event, outline: Outline, event: Event) -> Bool {
  event.id == was.id
    and changes_only(event.id, none, plan, outline)
    and has_same_marks(was, event)
    and (every task, _ in event.marks { was.marks.has(task) or 0 <= task < outline.tasks.size })
}

// Whether the event lists this task, or one that counts from it.
pub fn needs(outline: Outline, event: Event, id: TaskId) -> Bool {
  outline.branch(id).any(task => is_listed(task, event))
}

// A master task outlasts the event's own, and that outlasts one that it has only kept.
fn rank(task: Task, event: Event) -> Int {
  if task.scope == :master { 0 } else if task.scope == :one_off(event.id) { 1 } else { 2 }
}

// Has one of some namesakes take over from the others that the event needs.
pub fn merge(edit outline: Outline, edit event: Event, namesakes: [Task]) fails Refusal {
  require every task in namesakes { 0 <= task.id < outline.tasks.size }
  claim is_sound(old outline, old event, outline, event)

  needed = namesakes.filter(task => needs(outline, event, task.id))
  heir = needed.min_by(task => rank(task, event)) else return
  for task in needed {
    if task.id != heir.id { take_over(edit outline, edit event, task, heir.id) }
  }
}

// Revises a task that other events need, by leaving it to them and giving this one a copy.
pub fn revise_copy(
  edit outline: Outline,
  edit event: Event,
  task: Task,
  title: Str,
  lead: Lead,
) -> TaskId {
  claim is_sound(old outline, old event, outline, event)

  heir = outline.add_copy(task, outline.parent_of(task.id)?.id, :one_off(event.id))
  outline.revise(heir, title, lead)
  take_over(edit outline, edit event, task, heir)
  heir
}

// Gives the heir a task's mark and its subtasks. If both are marked, the task stays with its mark.
fn take_over(edit outline: Outline, edit event: Event, task: Task, heir: TaskId) fails Refusal {
  require 0 <= heir < outline.tasks.size
  claim is_sound(old outline, old event, outline, event)

  if task.scope == :master { return }
  outline.retire(task.id, event.id)
  event.hand_over(task.id, heir)
  for child in outline.children(task.id) {
    invariant is_sound(old outline, old event, outline, event) and heir < outline.tasks.size

    if child.scope == :master or not needs(outline, event, child.id) { continue }
    twin = twin_under(edit outline, event, child, heir)
    take_over(edit outline, edit event, child, twin)
    merge(edit outline, edit event, outline.namesakes(twin))
  }
}

// Returns a task like this one, under another parent. Events share a removed one where they can, so
// that the outline doesn't grow with their number.
fn twin_under(edit outline: Outline, event: Event, task: Task, parent: TaskId) -> TaskId {
  claim changes_only(event.id, none, old outline, outline)
  claim if succeeds { 0 <= result < outline.tasks.size }

  if task.scope == :one_off(event.id) { return outline.add_copy(task, parent, task.scope) }
  spare = outline.children(parent).first_where(other => {
    other.scope == :removed
      and (other.title, other.lead) == (task.title, task.lead)
      and not needs(outline, event, other.id)
  })

  spare?.id else outline.add_copy(task, parent, :removed)
}
