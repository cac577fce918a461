// Gives an origin to each task and event that a change has made.
part of series

// Whether each task and event is the one that had its id before, or else is new and has this
// origin.
pub spec fn has_true_origins(before: Series, after: Series, origin: Str) -> Bool {
  outline.has_true_origins(before.outline, after.outline, origin)
    and (every id, now in after.events { has_true_origin(before.events.get(id), now, origin) })
}

pub proof fn origins_stay_true(
  before: Series,
  middle: Series,
  after: Series,
  origin: Str,
  today: Day,
) {
  require has_true_origins(before, middle, origin) and identical(middle.outline, after.outline)
  require only_coming_tasks_turn_ordinary(middle.events, after, today)
  claim has_true_origins(before, after, origin)
}

// Gives `origin` to the tasks and events that are new since `before`. The others keep theirs, even
// if it was only a name or a date that has now changed.
pub fn Series.record_origins(edit self, before: Series, origin: Str) {
  claim has_true_origins(before, self, origin)
  claim changes_only_origins(old @outline, @outline) and @events.keys() == (old @events).keys()
  claim every id, was in old @events {
    @events.get(id) is some(now) and identical(now, Event { ..was, origin: now.origin })
  }

  @outline.record_origins(before.outline, origin)
  for id, edit event in @events { event.record_origin(before.events.get(id), origin) }
}
