// The tasks that belong to one event alone.
part of series

pub spec fn Series.is_own_or_removed(self, id: EventId, task: TaskId) -> Bool {
  @outline.get(task) is some(found) and (found.scope == :one_off(id) or found.scope == :removed)
}

pub fn Series.add_one_off(
  edit self,
  id: EventId,
  parent: TaskId?,
  title: Str,
  lead: Lead,
) -> TaskId {
  claim if succeeds { spares_others(id, old self, self) }
  claim if succeeds {
    respects_marks(old @events, self) and @is_own_or_removed(id, result)
  }

  task = @outline.add(parent, title, lead, :one_off(@event(id).id))
  @merge_in(id, @outline.namesakes(task))
  proof others_are_spared(id, none, old self, self)
  task
}

// Returns the task's id, which is a new one if another event shared the task.
pub fn Series.revise_one_off(
  edit self,
  id: EventId,
  task: TaskId,
  title: Str,
  lead: Lead,
) -> TaskId {
  claim if succeeds { spares_others(id, old self, self) }
  claim if succeeds {
    respects_own_marks(id, task, result, old self, self) and @is_own_or_removed(id, result)
  }

  found = @task_in(:one_off(id), task)

  // An earlier version of the page could turn a task that one event had kept into another's one-off
  // task, so a saved series may have one that two events share.
  is_shared = @events.any((other, event) => other != id and namesakes.needs(@outline, event, task))
  edit event = @events.get(id) else fail Refusal.no_such_event
  var own = task
  if is_shared {
    own = namesakes.revise_copy(edit @outline, edit event, found, title, lead)
  } else {
    @outline.revise(task, title, lead)
  }

  spec revised = self
  @merge_in(id, @outline.namesakes(own))
  proof own_marks_stay_respected(id, task, own, old self, revised, self)
  proof others_are_spared(id, if is_shared { none } else { some(task) }, old self, self)
  own
}

// Takes a one-off task, or one that has left the master, off one event's checklist, with its mark.
pub fn Series.take_off_checklist(edit self, id: EventId, task: TaskId) {
  claim if succeeds { spares_others(id, old self, self) }
  claim if succeeds { changes_one_mark(id, task, old self, self) }

  // A master task would stay on the checklist, and only lose its mark.
  claim if (old @outline).get(task)?.scope is some(:master) { fails }

  listed = @row(id, task).task
  prove @outline.tasks.has(listed) and @outline.get(task) == listed
  if listed.scope == :master { fail Refusal.changed_elsewhere }
  if listed.scope == :one_off(id) { @outline.remove(task) }
  @set_mark(id, task, Mark {})
  proof others_are_spared(id, none, old self, self)
}
