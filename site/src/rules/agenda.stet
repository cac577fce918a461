// Combines every event's checklist into one list, for one series or for them all.
import ./checklist { Row }
import ./days { Day }
import ./event { Event }
import ./library { Library }
import ./outline { EventId, TaskId }
import ./series { Series, SeriesId }

pub data Item { series: SeriesId, event: EventId, event_day: Day, row: Row }

// This reads the row itself, so that a slip in its `status` can't change what's claimed.
spec fn is_to_do(row: Row) -> Bool {
  row.mark.ticked_for is none and not row.is_waived and not row.is_added_after
}

fn items_of(series: Series, event: Event) -> List<Item> {
  // Each task that's to do or done is there once, unless the event has been put away.
  claim every item in result { item.event == event.id and series.rows(event).has(item.row) }
  claim every item in result { item.series == series.id and item.event_day == event.day }
  claim every id: TaskId { result.count(item => item.row.task.id == id) <= 1 }
  claim every row in series.rows(event) {
    result.any(item => item.row == row)
      == (not event.is_put_away and (is_to_do(row) or row.mark.ticked_for is not none))
  }

  if event.is_put_away { return [] }
  wanted = series.rows(event).filter(row => row.status() is :open | :done)
  wanted.map(row => Item { series: series.id, event: event.id, event_day: event.day, row })
}

// Returns all that's to do or done, by deadline. On any one day, the sooner event comes first.
pub fn all_items(series: Series) -> List<Item> {
  claim is_permutation(result, series.events_by_date().flat_map(event => items_of(series, event)))
  claim every at in 1..result.size { result[at - 1].row.due <= result[at].row.due }

  items = series.events_by_date().flat_map(event => items_of(series, event))
  items.sorted_by(item => item.row.due)
}

// Returns every series' items, by deadline. On any one day the sooner event comes first, and then
// the series that was added first.
pub fn combined_items(library: Library) -> List<Item> {
  claim is_permutation(result, library.series.values().flat_map(series => all_items(series)))
  claim every at in 1..result.size {
    (result[at - 1].row.due, result[at - 1].event_day) <= (result[at].row.due, result[at].event_day)
  }

  var items = List<Item>()
  for _, series in library.series { items.append(all_items(series)) }
  items.sorted_by(item => (item.row.due, item.event_day))
}

// An event, among those of several series.
pub data Occasion { series: SeriesId, event: Event }

// Returns every series' events, by date. On any one date, the series that was added first leads.
pub fn occasions(library: Library) -> List<Occasion> {
  var found = List<Occasion>()
  for id, series in library.series {
    for _, event in series.events { found.push(Occasion { series: id, event }) }
  }

  found.sorted_by(it => it.event.day)
}

// `carried_over` has the unfinished tasks from earlier weeks, if this is the present week.
pub data Week { carried_over: List<Item>, due: List<Item> }

pub fn week(items: [Item], first: Day, today: Day) -> Week {
  // The week lists just what's due in it, and nothing more often than it was given.
  claim every item in items {
    result.due.count(it => it == item)
      == if first <= item.row.due < first + 7 { items.count(it => it == item) } else { 0 }
  }

  // An overdue task can't drop out of sight, or be listed in both parts.
  claim if first <= today < first + 7 {
    every item in items {
      if is_to_do(item.row) and item.row.due < today {
        result.carried_over.has(item) != result.due.has(item)
      }
    }
  }

  // Nothing else is called overdue, and nothing more often than it was given.
  claim every item in result.carried_over {
    is_to_do(item.row)
      and item.row.due < today
      and result.carried_over.count(it => it == item) == items.count(it => it == item)
  }

  claim every item in result.due { items.has(item) }

  is_present = first <= today < first + 7
  Week {
    carried_over: items.filter(item => is_present and item.row.is_overdue(first)),
    due: items.filter(item => first <= item.row.due < first + 7),
  }
}

// Whether an event is still to come, or has left something to do.
pub fn is_under_way(series: Series, event: Event, today: Day) -> Bool {
  if event.is_put_away { return false }
  event.day >= today or series.rows(event).any(row => row.status() == :open)
}
