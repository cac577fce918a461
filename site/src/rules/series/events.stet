// Finding, adding, changing and deleting a series' events.
part of series

pub fn Series.event(self, id: EventId) -> Event { @events.get(id) else fail Refusal.no_such_event }

pub fn Series.events_by_date(self) -> List<Event> {
  claim is_permutation(result, @events.values())
  claim every at in 1..result.size { result[at - 1].day <= result[at].day }
  claim every later in 0..result.size {
    every earlier in 0..later { result[earlier].id != result[later].id }
  }

  @events.values().sorted_by(event => event.day)
}

pub fn Series.event_on(self, day: Day) -> Event? {
  @events.values().first_where(event => event.day == day)
}

pub fn Series.add_event(edit self, day: ChosenDay, name: Str) -> EventId {
  if @event_on(day) is not none { fail Refusal.day_taken }
  id = @next_event_id
  @next_event_id += 1
  @events[id] = Event { id, day, name }
  id
}

pub fn Series.skip_event_ids_below(edit self, id: EventId) {
  @next_event_id = max(@next_event_id, id)
}

// Passes over the dates that have an event already, unless they all do.
pub fn Series.add_events(edit self, dates: [ChosenDay], name: Str) {
  free = dates.filter(day => @event_on(day) is none)
  if free.is_empty() { fail Refusal.day_taken }
  for day in free { _ = @add_event(day, name) }
}

pub fn Series.revise_event(edit self, id: EventId, day: ChosenDay, name: Str) {
  if @event_on(day) is some(other) and other.id != id { fail Refusal.day_taken }
  was = @event(id)
  @events[id] = if day == was.day {
    Event { ..was, name }
  } else {
    Event { ..was, day, name, is_put_away: false, added_after: Set() }
  }
}

pub fn Series.put_away(edit self, id: EventId, is_put_away: Bool) {
  @events[id] = Event { ..@event(id), is_put_away }
}

pub fn Series.remove_event(edit self, id: EventId) {
  claim every other, event in old @events {
    other == id or identical(@events.get(other), some(event))
  }

  @events.retain((other, _) => other != id)
}

pub spec fn puts_away_no_new_date(before: Map<EventId, Event>, after: Map<EventId, Event>) -> Bool {
  every id, event in after {
    if event.is_put_away { before.get(id)?.day == event.day }
  }
}

pub spec fn moves_no_event(before: Map<EventId, Event>, after: Map<EventId, Event>) -> Bool {
  every id, event in before {
    if after.get(id) is some(now) { now.day == event.day }
  }
}
