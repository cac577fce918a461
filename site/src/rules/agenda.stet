// Combines every event's checklist into one list, for one series or for them all.
import ./checklist { Row }
import ./days { Day }
import ./event { Event }
import ./library { Library }
import ./outline { EventId, TaskId }
import ./series { Series, SeriesId }

pub data Item { series: SeriesId, event: EventId, event_day: Day, row: Row }

// This reads the row itself, so that a slip in its `status` can't change what's claimed.
spec fn is_to_do(row: Row) -> Bool {
  row.mark.ticked_for is none and not row.is_waived and not row.is_added_after
}

spec fn times_in(items: [Item], item: Item) -> Int { items.count(it => it == item) }

// Which task an item is, whatever its row says.
type Identity = (SeriesId, EventId, TaskId)

spec fn times_listed(items: [Item], task: Identity) -> Int {
  items.count(it => (it.series, it.event, it.row.task.id) == task)
}

spec fn has_no_repeat(items: [Item]) -> Bool {
  every task: Identity { times_listed(items, task) <= 1 }
}

proof fn joins_without_repeat(first: [Item], second: [Item]) {
  require has_no_repeat(first) and has_no_repeat(second)
  require every a in first {
    every b in second { a.event != b.event }
  }

  claim has_no_repeat(first + second)
}

fn items_of(series: Series, event: Event) -> List<Item> {
  // Each task that's to do or done is there once, unless the event has been put away.
  claim every item in result { item.event == event.id and series.rows(event).has(item.row) }
  claim every item in result { item.series == series.id and item.event_day == event.day }
  claim every id: TaskId { result.count(item => item.row.task.id == id) <= 1 }
  claim has_no_repeat(result)
  claim every row in series.rows(event) {
    result.any(item => item.row == row)
      == (not event.is_put_away and (is_to_do(row) or row.mark.ticked_for is not none))
  }

  if event.is_put_away { return [] }
  wanted = series.rows(event).filter(row => row.status() is :open | :done)
  items = wanted.map(row => Item { series: series.id, event: event.id, event_day: event.day, row })
  prove every task: Identity {
    times_listed(items, task) <= items.count(item => item.row.task.id == task.2)
  }

  items
}

// Returns all that's to do or done, by deadline. On any one day, the sooner event comes first.
pub fn all_items(series: Series) -> List<Item> {
  claim is_permutation(result, series.events_by_date().flat_map(event => items_of(series, event)))
  claim every at in 1..result.size { result[at - 1].row.due <= result[at].row.due }
  claim has_no_repeat(result) and (every item in result { item.series == series.id })

  events = series.events_by_date()
  var items = List<Item>()
  for at, event in events {
    invariant has_no_repeat(items)
    invariant every item in items {
      item.series == series.id and events[..at].any(it => it.id == item.event)
    }

    own = items_of(series, event)
    proof joins_without_repeat(items, own)
    items.append(own)
  }

  items.sorted_by(item => item.row.due)
}

// Whether the items that name this series are just its own.
spec fn has_items_of(items: [Item], series: Series) -> Bool {
  every item: Item {
    item.series != series.id or times_in(items, item) == times_in(all_items(series), item)
  }
}

// Returns every series' items, by deadline. On any one day the sooner event comes first, and then
// the series that was added first.
pub fn combined_items(library: Library) -> List<Item> {
  claim has_no_repeat(result) and (every item in result { library.series.has(item.series) })
  claim every _, series in library.series { has_items_of(result, series) }
  claim every at in 1..result.size {
    (result[at - 1].row.due, result[at - 1].event_day) <= (result[at].row.due, result[at].event_day)
  }

  var items = List<Item>()
  for _, series in library.series {
    invariant has_no_repeat(items)
    invariant every item in items {
      library.series.has(item.series) and not _rest.has(item.series)
    }

    invariant every other, done in library.series { _rest.has(other) or has_items_of(items, done) }

    items.append(all_items(series))
  }

  items.sorted_by(item => (item.row.due, item.event_day))
}

// An event, among those of several series.
pub data Occasion { series: SeriesId, event: Event }

// Returns every series' events, by date. On any one date, the series that was added first leads.
pub fn occasions(library: Library) -> List<Occasion> {
  var found = List<Occasion>()
  for id, series in library.series {
    for _, event in series.events { found.push(Occasion { series: id, event }) }
  }

  found.sorted_by(it => it.event.day)
}

// `carried_over` has the unfinished tasks from earlier weeks, if this is the present week.
pub data Week { carried_over: List<Item>, due: List<Item> }

pub fn week(items: [Item], first: Day, today: Day) -> Week {
  // The week's days have just what's due on them, as often as it was given.
  claim every item: Item {
    times_in(result.due, item)
      == if first <= item.row.due < first + 7 { times_in(items, item) } else { 0 }
  }

  // The present week also has what's still to do from before it.
  claim every item: Item {
    times_in(result.carried_over, item)
      == if first <= today < first + 7 and is_to_do(item.row) and item.row.due < first {
        times_in(items, item)
      } else {
        0
      }
  }

  // An overdue task can't drop out of sight, and no task is listed twice.
  claim if first <= today < first + 7 {
    every item in items {
      if is_to_do(item.row) and item.row.due < today {
        result.carried_over.has(item) != result.due.has(item)
      }
    }
  }

  claim if has_no_repeat(items) { has_no_repeat(result.carried_over + result.due) }

  is_present = first <= today < first + 7
  carried_over = items.filter(item => is_present and item.row.is_overdue(first))
  due = items.filter(item => first <= item.row.due < first + 7)
  prove every task: Identity {
    times_listed(carried_over, task) + times_listed(due, task) <= times_listed(items, task)
  }

  Week { carried_over, due }
}

// The combined week has just what the series' own weeks have, each task once.
pub proof fn combines_the_weeks(library: Library, first: Day, today: Day, item: Item) {
  claim if combined_items(library) returns items and week(items, first, today) returns combined {
    has_no_repeat(combined.carried_over + combined.due)
  }

  claim if combined_items(library) returns items and week(items, first, today) returns combined {
    if library.series.get(item.series) is some(series) {
      if week(all_items(series), first, today) returns own {
        times_in(combined.due, item) == times_in(own.due, item)
          and times_in(combined.carried_over, item) == times_in(own.carried_over, item)
      }
    } else {
      not combined.due.has(item) and not combined.carried_over.has(item)
    }
  }
}

// Whether an event is still to come, or has left something to do.
pub fn is_under_way(series: Series, event: Event, today: Day) -> Bool {
  if event.is_put_away { return false }
  event.day >= today or series.rows(event).any(row => row.status() == :open)
}
