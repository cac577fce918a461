// The whole document: every series, and the closed days that they all count by.
import json { Json }
import unicode
import ./closed_days { ClosedDays }
import ./days { Day }
import ./refusal { Refusal }
import ./series {
  Series, SeriesId, has_true_origins, moved_tasks_are_ordinary, origins_stay_true,
  only_coming_tasks_turn_ordinary,
}

// The series are in the order in which they were added here.
pub type Library { pub readonly closed: ClosedDays, pub readonly series: Map<SeriesId, Series> }
  claim not @series.is_empty()
  claim every id, series in @series { series.id == id }
  // There's one set of closed days. A series carries them, since its rules work out deadlines.
  claim every _, series in @series { series.closed == @closed }
  // allow(slow-guard): one person runs the series, so there are few.
  claim every a, first in @series {
    every b, second in @series {
      a == b or unicode.name_key(first.name) != unicode.name_key(second.name)
    }
  }
  // Only a method that's meant to can change the closed days, and so every series' deadlines.
  claim every method except [change_closed] { identical(@closed, old @closed) }

pub Library is Json

// Makes a library of one series. One from an earlier version of the page has no id, and gets one
// that's the same in every tab.
pub fn Library.new(only: Series) -> Library {
  claim result.series.size == 1 and identical(result.closed, only.closed)
  claim every _, series in result.series { has_same_contents(only, series) }

  var first = copy only
  if first.id.is_empty() {
    first.id = if first.calendar_id.is_empty() { first.name } else { first.calendar_id }
  }

  var series = Map<SeriesId, Series>()
  series[first.id] = first
  Library { closed: first.closed, series }
}

// Reading tests the types' claims. A backup from an earlier version of the page is one series.
pub fn read_backup(text: Str, spare_id: SeriesId) -> Library? {
  backup = json.try_decode<Library>(text) else {
    var only = try json.try_decode<Series>(text)

    // With no calendar id, there's no telling whether it's a series that's here.
    if only.calendar_id.is_empty() { only.id = spare_id }
    Library(only)
  }

  for id, series in backup.series {
    if not series.is_within_reach() { return none }
    if backup.series.any((other_id, other) => other_id != id and clash(series, other)) {
      return none
    }
  }

  backup
}

// Whether a calendar would take an entry of one series for the other's. Two series may share a
// calendar id, as those from an earlier version do, so long as their events' ids differ.
fn clash(a: Series, b: Series) -> Bool {
  a.calendar_id == b.calendar_id and a.events.any((id, _) => b.events.has(id))
}

spec fn has_same_contents(a: Series, b: Series) -> Bool {
  a.name == b.name and identical(a.outline, b.outline) and identical(a.events, b.events)
}

// The same, except that a task that's due today or later may have become ordinary.
spec fn is_same_but_for_added_after(a: Series, b: Series, today: Day) -> Bool {
  a.name == b.name
    and identical(a.outline, b.outline)
    and only_coming_tasks_turn_ordinary(a.events, b, today)
}

// Whether every series but one is just as it was, and no other has appeared.
spec fn changes_one_series(id: SeriesId, before: Library, after: Library) -> Bool {
  every other: SeriesId {
    other == id or identical(after.series.get(other), before.series.get(other))
  }
}

pub fn Library.first(self) -> read Series {
  for _, series in @series { return series }
  panic("a library has a series")
}

pub fn Library.get(self, id: SeriesId) -> read Series fails Refusal {
  @series.get(id) else fail Refusal.no_such_series
}

pub fn Library.is_example(self) -> Bool { @series.size == 1 and @first().is_example }

// Stores one series, unless another has its name. Its id and its closed days are the library's to
// give.
fn Library.put(edit self, id: SeriesId, take series: Series) fails Refusal {
  name = unicode.name_key(series.name)
  for other_id, other in @series {
    if other_id != id and unicode.name_key(other.name) == name {
      fail Refusal.name_taken(other.name)
    }
  }

  var stored = series
  stored.id = id
  stored.closed = @closed
  @series[id] = stored
}

// Returns a series as a change leaves it. Any new events get ids that no series with the same
// calendar id has used. Passing over those is saved, so only a change that adds an event does it.
fn Library.try_change(
  self,
  series: Series,
  make_change: pure fn(edit Series) fails Refusal,
) -> Series fails Refusal {
  var first_free = 0
  for _, other in @series {
    if other.calendar_id == series.calendar_id { first_free = max(first_free, other.next_event_id) }
  }

  var changed = copy series
  make_change(edit changed)
  has_added_events = changed.next_event_id > series.next_event_id
  if has_added_events and first_free > series.next_event_id {
    changed = series
    changed.skip_event_ids_below(first_free)
    make_change(edit changed)
  }

  changed
}

// `origin` is random, and goes to any task or event that the change makes.
pub fn Library.change(
  edit self,
  id: SeriesId,
  today: Day,
  origin: Str,
  make_change: pure fn(edit Series) fails Refusal,
) fails Refusal {
  claim every other, was in old @series {
    @series.get(other) is some(now) and moved_tasks_are_ordinary(was, now, today)
  }

  claim changes_one_series(id, old self, self) and @series.keys() == (old @series).keys()
  claim if not (old @series).has(id) { fails }
  claim if succeeds and (old @series).get(id) is some(was) {
    @series.get(id) is some(now) and has_true_origins(was, now, origin)
  }

  claim if fails { identical(self, old self) }

  var changed = @try_change(@get(id), make_change)
  changed.closed = @closed
  changed.record_origins(@get(id), origin)
  spec recorded = changed
  changed.make_moved_tasks_ordinary(@get(id), today)
  proof origins_stay_true(@get(id), recorded, changed, origin, today)
  @put(id, changed)
}

// Whether each task that's ticked or dated by hand is still listed, on the day that it was.
spec fn keeps_fixed_dates(before: Series, after: Series) -> Bool {
  every id, event in before.events {
    if after.events.get(id) is some(later)
        and before.rows(event) returns was
        and after.rows(later) returns now {
      every row in was {
        if row.mark.ticked_for is not none or row.mark.date_by_hand is not none {
          now.any(it => it.task.id == row.task.id and it.mark == row.mark and it.due == row.due)
        }
      }
    }
  }
}

// That depends on a series' tasks and marks, and not on its closed days.
proof fn closed_days_move_no_fixed_date(before: Series, after: Series, today: Day) {
  claim if is_same_but_for_added_after(before, after, today) { keeps_fixed_dates(before, after) }
}

// Other closed days can move a series' deadlines.
fn with_new_closed_days(series: Series, closed: ClosedDays, today: Day) -> Series {
  claim result.id == series.id and identical(result.closed, closed)
  claim moved_tasks_are_ordinary(series, result, today)
  claim is_same_but_for_added_after(series, result, today)

  var changed = series.counted_by(closed)
  changed.make_moved_tasks_ordinary(series, today)
  changed
}

pub fn Library.change_closed(
  edit self,
  today: Day,
  make_change: pure fn(edit ClosedDays) fails Refusal,
) fails Refusal {
  claim every id, was in old @series {
    @series.get(id) is some(now) and moved_tasks_are_ordinary(was, now, today)
  }

  claim @series.keys() == (old @series).keys()
  claim every id, was in old @series {
    @series.get(id) is some(now) and is_same_but_for_added_after(was, now, today)
  }

  claim every id, was in old @series {
    @series.get(id) is some(now) and keeps_fixed_dates(was, now)
  } by {
    if @series.get(id) is some(now) { closed_days_move_no_fixed_date(was, now, today) }
  }

  claim if fails { identical(self, old self) }

  var closed = copy @closed
  make_change(edit closed)
  var changed = copy @series
  for id, edit series in changed { series = with_new_closed_days(@get(id), closed, today) }
  self = Library { closed, series: changed }
}

// Adds a series with no events. `id` is random.
pub fn Library.start(edit self, id: SeriesId, name: Str, copies: SeriesId? = none) fails Refusal {
  require not @series.has(id)
  claim changes_one_series(id, old self, self)
  claim if succeeds {
    @series.keys() == (old @series).keys() + [id]
      and @series.get(id) is some(started)
      and started.name == name
      and started.events.is_empty()
      and (every task in started.outline.tasks { task.scope == :master })
  }

  claim if succeeds and copies is some(source) and (old @series).get(source) is some(original) {
    @series.get(id)?.outline == original.outline.master_copy()
  }

  // A fair name is accepted.
  claim succeeds
    == ((every _, other in old @series { unicode.name_key(other.name) != unicode.name_key(name) })
      and not (copies is some(source) and not (old @series).has(source)))

  source = copies else return @put(id, Series(name, id: id))
  @put(id, Series.new_like(@get(source), name, id))
}

// Adds a backup's series as new ones, whose ids are made from `random`.
pub fn Library.add_all(edit self, backup: Library, today: Day, random: Str) fails Refusal {
  claim every id, was in old @series { identical(@series.get(id), some(was)) }
  claim if succeeds {
    @series.size == (old @series).size + backup.series.size
      and (every at, given in backup.series.values() {
        is_same_but_for_added_after(given, @series.values()[(old @series).size + at], today)
      })
  }

  // They count by this library's closed days, which may move their deadlines.
  claim if succeeds {
    every at, given in backup.series.values() {
      moved_tasks_are_ordinary(given, @series.values()[(old @series).size + at], today)
    }
  }

  for at, series in backup.series.values() {
    id = "{random}-{at}"
    if @series.has(id) { panic("a random id is new") }
    var added = with_new_closed_days(series, @closed, today)
    if @series.any((_, other) => clash(other, series)) { added.calendar_id = id }
    @put(id, added)
  }
}

pub fn Library.remove(edit self, id: SeriesId) fails Refusal {
  claim changes_one_series(id, old self, self)
  claim succeeds == ((old @series).has(id) and (old @series).size > 1)
  claim if succeeds {
    @series.keys() == (old @series).keys().filter(other => other != id)
  }

  if not @series.has(id) { fail Refusal.no_such_series }
  if @series.size == 1 { fail Refusal.only_series }
  @series.retain((other, _) => other != id)
}

// The names of the series in which two versions of a library differ.
pub data Differences { added: List<Text>, removed: List<Text>, changed: List<Text> }

// This leaves out the closed days, which belong to no one series, and any change to `ignored`.
pub fn differences(before: Library, after: Library, ignored: SeriesId?) -> Differences {
  var found = Differences { added: [], removed: [], changed: [] }
  for id, was in before.series {
    if not after.series.has(id) { found.removed.push(was.name) }
  }

  for id, now in after.series {
    if before.series.get(id) is some(was) {
      if ignored != id and was.counted_by(now.closed) != now { found.changed.push(now.name) }
    } else {
      found.added.push(now.name)
    }
  }

  found
}
