// One date in the series, with everything in which it differs from the master.
import json { Json }
import time
import ./days { ChosenDay }
import ./outline { EventId, TaskId }

// What someone has done to one task, for one event.
pub data Mark {
  // This is the deadline that the task had when it was ticked. A finished task stays there.
  ticked_for: time.DayNumber? = none,
  date_by_hand: ChosenDay? = none,
  is_skipped: Bool = false,
  note: Text = "",
}

pub fn Mark.is_ticked(self) -> Bool { @ticked_for is not none }

pub fn Mark.is_blank(self) -> Bool {
  // The claims of rule 2 let a blank mark go, so it must hold nothing that anyone entered.
  claim result
    == (@ticked_for is none and @date_by_hand is none and not @is_skipped and @note == "")

  self == Mark {}
}

// An event that's put away keeps its checklist, but is left out of the week's list.
pub data Event {
  key id: EventId,
  day: ChosenDay,
  name: Text = "",
  is_put_away: Bool = false,
  marks: Map<TaskId, Mark> = Map(),
}

pub Event is Json

pub fn Event.mark(self, task: TaskId) -> Mark {
  // Other claims read marks through this, so it mustn't hide one or make one up.
  claim if @marks.has(task) { @marks.get(task) == result } else { result.is_blank() }

  @marks.get(task) else Mark {}
}

// Whether the event has just the marks that it had, each as many times, on whichever tasks.
pub spec fn has_same_marks(before: Event, after: Event) -> Bool {
  every mark: Mark {
    mark.is_blank()
      or after.marks.values().count(it => it == mark)
        == before.marks.values().count(it => it == mark)
  }
}

// Gives one task's mark to another that has replaced it, unless that has a mark of its own.
pub fn Event.hand_over(edit self, from: TaskId, to: TaskId) {
  spec was = old self
  claim @id == was.id
  claim every task, _ in @marks { task == to or was.marks.has(task) }

  claim has_same_marks(was, self)

  // No mark is lost. Each is where it was, or has gone to the new task.
  claim every task: TaskId {
    was.mark(task).is_blank()
      or @mark(task) == was.mark(task)
      or (task == from and @mark(to) == was.mark(from))
  }

  if not @mark(to).is_blank() { return }
  moved = @marks.swap_remove(from) else return
  @marks[to] = moved
}
