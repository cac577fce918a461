// One date in the series, with everything in which it differs from the master.
import json { Json }
import time
import ./days { ChosenDay }
import ./outline { EventId, TaskId }

// What someone has done to one task, for one event.
pub data Mark {
  // This is the deadline that the task had when it was ticked. A finished task stays there.
  ticked_for: time.DayNumber? = none,
  date_by_hand: ChosenDay? = none,
  is_skipped: Bool = false,
  note: Text = "",
}

pub fn Mark.is_ticked(self) -> Bool { @ticked_for is not none }

pub fn Mark.is_blank(self) -> Bool { self == Mark {} }

// An event that's put away keeps its checklist, but is left out of the week's list.
pub data Event {
  key id: EventId,
  day: ChosenDay,
  name: Text = "",
  is_put_away: Bool = false,
  marks: Map<TaskId, Mark> = Map(),
}

pub Event is Json

pub fn Event.mark(self, task: TaskId) -> Mark { @marks.get(task) else Mark {} }
