// Undo and backups free the ids of tasks and events, which are then given out again. So each also
// has an origin, which tells it from another with its id.
import ./event { Event }
import ./outline { Task }

// A random text for the change that made a task or an event. It's empty in older data.
pub type Origin = Text

pub trait HasOrigin {
  number(self) -> Int
  saved_origin(self) -> Origin
  save_origin(edit self, origin: Str)

  // What it's known by, if an earlier version of the page saved it with no origin.
  description(self) -> Text
}

pub Task is HasOrigin {
  fn number(self) -> Int { @id }
  fn saved_origin(self) -> Origin { @origin }
  fn save_origin(edit self, origin: Str) { @origin = origin }
  fn description(self) -> Text { @title }
}

pub Event is HasOrigin {
  fn number(self) -> Int { @id }
  fn saved_origin(self) -> Origin { @origin }
  fn save_origin(edit self, origin: Str) { @origin = origin }
  fn description(self) -> Text { "{@day} {@name}" }
}

fn HasOrigin.known_origin(self) -> Origin {
  if @saved_origin().is_empty() { "was {@description()}" } else { @saved_origin() }
}

pub fn HasOrigin.is_same_as(self, other: Self) -> Bool {
  @number() == other.number() and @known_origin() == other.known_origin()
}

// Once both have an origin, nothing that can be changed makes a difference.
pub proof fn origins_tell_them_apart(a: Task, b: Task, c: Event, d: Event) {
  claim if a.origin != "" and b.origin != "" {
    a.is_same_as(b) == (a.id == b.id and a.origin == b.origin)
  }

  claim if c.origin != "" and d.origin != "" {
    c.is_same_as(d) == (c.id == d.id and c.origin == d.origin)
  }
}

// Whether it's the one that had its id before a change, or else is new and has that change's
// origin.
pub spec fn has_true_origin<T: HasOrigin>(before: T?, now: T, origin: Str) -> Bool {
  if before is some(was) { now.is_same_as(was) } else { now.saved_origin() == origin }
}

// Follows a change. `before` is this one as it was, or none if it's new. One from older data keeps
// what it was known by, if that has just changed.
pub fn HasOrigin.record_origin(edit self, before: read Self?, origin: Str) {
  claim if (before?.number() else @number()) == @number() {
    has_true_origin<Self>(before, self, origin)
  }

  if before is some(was) {
    if not @is_same_as(was) { @save_origin(was.known_origin()) }
  } else {
    @save_origin(origin)
  }
}
