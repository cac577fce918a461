// One date in the series, with everything in which it differs from the master.
import json { Json }
import time
import ./days { ChosenDay }
import ./origins { Origin }
import ./outline { EventId, TaskId }

// What someone has done to one task, for one event.
pub data Mark {
  // This is the deadline that the task had when it was ticked. A finished task stays there.
  ticked_for: time.DayNumber? = none,
  date_by_hand: ChosenDay? = none,
  is_skipped: Bool = false,
  note: Text = "",
}

pub fn Mark.is_ticked(self) -> Bool { @ticked_for is not none }

pub fn Mark.is_blank(self) -> Bool {
  // The claims of rule 2 let a blank mark go, so it must hold nothing that anyone entered.
  claim result
    == (@ticked_for is none and @date_by_hand is none and not @is_skipped and @note == "")

  self == Mark {}
}

// An event that's put away keeps its checklist, but is left out of the week's list.
pub data Event {
  key id: EventId,
  day: ChosenDay,
  name: Text = "",
  is_put_away: Bool = false,
  marks: Map<TaskId, Mark> = Map(),
  // The tasks that reached the master too late for this event (series/added_after.stet). This isn't
  // a mark, so it keeps no task on the checklist, and it means nothing for one that isn't there.
  added_after: Set<TaskId> = Set(),
  origin: Origin = "",
}

pub Event is Json

pub fn Event.mark(self, task: TaskId) -> Mark {
  // Other claims read marks through this, so it mustn't hide one or make one up.
  claim if @marks.has(task) { @marks.get(task) == result } else { result.is_blank() }

  @marks.get(task) else Mark {}
}

// One thing that a mark can hold. A note is taken a line at a time.
pub type Entry = tick | tick_deadline(time.DayNumber) | date(ChosenDay) | skip | line(List<u8>)

spec fn holds(mark: Mark, entry: Entry) -> Bool {
  match entry {
    :tick => mark.ticked_for is not none
    :tick_deadline(day) => mark.ticked_for == day
    :date(day) => mark.date_by_hand == day
    :skip => mark.is_skipped
    :line(line) => mark.note != "" and mark.note.parts('\n').has(line)
  }
}

// Whether a mark has all that another had. Of two ticks, only one can keep its deadline.
pub spec fn covers(now: Mark, was: Mark) -> Bool {
  every entry: Entry {
    if holds(was, entry) { holds(now, entry) or entry is :tick_deadline(_) }
  }
}

pub spec fn times_held(event: Event, entry: Entry) -> Int {
  event.marks.values().count(mark => holds(mark, entry))
}

// Whether the event still has all that its marks held, on whichever tasks.
pub spec fn loses_nothing(before: Event, after: Event) -> Bool {
  every entry: Entry {
    if times_held(before, entry) > 0 { times_held(after, entry) > 0 or entry is :tick_deadline(_) }
  }
}

// Whether nothing in the event's marks has been made up or copied.
pub spec fn adds_nothing(before: Event, after: Event) -> Bool {
  every entry: Entry { times_held(after, entry) <= times_held(before, entry) }
}

// Returns the mark of a task that has replaced another, or none if their dates set by hand differ.
fn Mark.combined_with(self, replaced: Mark) -> Mark? {
  claim (result is none)
    == (@date_by_hand is some(own) and replaced.date_by_hand is some(other) and own != other)

  claim if result is some(both) {
    covers(both, self)
      and covers(both, replaced)
      and (not @is_ticked() or both.ticked_for == @ticked_for)
  }

  claim every entry: Entry {
    if result is some(both) and holds(both, entry) { holds(self, entry) or holds(replaced, entry) }
  }

  date_by_hand = @date_by_hand else replaced.date_by_hand
  if replaced.date_by_hand is some(day) and date_by_hand != day { return none }
  Mark {
    ticked_for: @ticked_for else replaced.ticked_for,
    date_by_hand,
    is_skipped: @is_skipped or replaced.is_skipped,
    note: joined(@note, replaced.note),
  }
}

fn joined(first: Str, second: Str) -> Text {
  if first.is_empty() or first == second { return second }
  if second.is_empty() { return first }
  "{first}\n{second}"
}

// Gives one task's mark to another that has replaced it. Returns false, and changes nothing, if the
// two marks can't be combined.
pub fn Event.hand_over(edit self, from: TaskId, to: TaskId) -> Bool {
  spec was = old self
  claim identical(self, Event { ..was, marks: @marks })
  claim every task, _ in @marks { task == to or was.marks.has(task) }

  claim loses_nothing(was, self) and adds_nothing(was, self)
  claim every task: TaskId { task == from or task == to or @mark(task) == was.mark(task) }
  claim if result {
    was.mark(to).combined_with(was.mark(from)) == @mark(to)
      and (from == to or @mark(from).is_blank())
  } else {
    identical(self, was)
  }

  both = @mark(to).combined_with(@mark(from)) else return false
  if @marks.swap_remove(from) is not none { @marks[to] = both }
  true
}
