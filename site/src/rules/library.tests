import ./days
import ./event { Event, Mark }
import ./helpers { day, evenings_id, story_time_id, today, two_series }
import ./origins { HasOrigin }
import ./outline { Task }

// Lists the first event's tasks, each with its day in March.
fn listed(library: Library, id: SeriesId) -> List<Text> {
  series = library.get(id)
  rows = series.rows(series.events_by_date()[0])
  rows.map(row => "{"-".repeat(row.task.depth)}{row.task.title} {days.to_date(row.due).day}")
}

test "closing a day moves every series' deadlines, but no tick or date set by hand" {
  var library = two_series()
  (mark, posters) = each(
    (Mark {}, "Posters 3"),
    (Mark { ticked_for: day("2027-03-04") }, "Posters 4"),
    (Mark { date_by_hand: day("2027-03-04") }, "Posters 4"),
  )
  library.change(story_time_id, today, "", it => it.set_mark(0, 0, mark))
  library.change_closed(today, it => it.close_weekday(4))
  expect listed(library, evenings_id) == ["Publicity 3", "-Posters 1"]
  expect listed(library, story_time_id) == [posters]
}

test "a series can't have closed days of its own" {
  var library = two_series()
  library.change(story_time_id, today, "", it => it.closed.close_weekday(4))
  expect library == two_series()
}

test "a name that another series has is refused, but a series can respell its own" {
  var library = two_series()
  expect library.start("new", " story TIME ") fails :name_taken("Story time")
  expect library.change(evenings_id, today, "", it => it.name = "STORY TIME") fails :name_taken(
    "Story time"
  )
  expect library.change(evenings_id, today, "", it => it.name = "EVENINGS") succeeds
}

test "a copy of the master has no removed or one-off task, and goes its own way" {
  var library = two_series()
  library.change(evenings_id, today, "", it => {
    _ = it.add_one_off(0, 0, "Banner", 1)
    _ = it.change_master(:add(0, "Flyers", 3, today))
    it.tick(0, 1)
    _ = it.change_master(:remove(1))
  })

  library.start("club", "Book club", copies: evenings_id)
  expect library.get("club").outline.tasks.size == 2
  library.change("club", today, "", it => {
    _ = it.add_event(day("2027-03-25"), "Cy")
    _ = it.change_master(:revise(0, "Publicity", 7))
  })

  expect listed(library, "club") == ["Publicity 18", "-Flyers 15"]
  expect listed(library, evenings_id) == ["Publicity 4", "-Posters 2", "-Banner 3", "-Flyers 1"]
}

test "a library reads back as it was saved, in its order" {
  var library = two_series()
  library.start("7", "Numbered")
  saved = json.try_decode<Library>(json.encode(library)) else panic("unreadable")
  expect saved == library and saved.series.keys() == [evenings_id, story_time_id, "7"]
}

// Adds a task and an event, and returns them.
fn add_both(edit library: Library, origin: Str, name: Str) -> (Task, Event) {
  library.change(
    story_time_id,
    today,
    origin,
    it => _ = it.change_master(:add(none, name, 1, today)),
  )
  library.change(story_time_id, today, origin, it => it.add_events([day("2027-04-15")], name))
  added(library)
}

fn added(library: Library) -> (Task, Event) {
  series = library.get(story_time_id)
  (series.outline.tasks[1], series.event(1))
}

test "a task or an event isn't the one whose id it has taken, unless neither has an origin" {
  var first = two_series(), second = two_series()
  (origins, name, is_same) = each(
    (["one", "two"], "Cy", false),
    (["", "two"], "Cy", false),
    (["", ""], "Di", false),
    (["", ""], "Cy", true),
  )
  (task, event) = add_both(edit first, origins[0], "Cy")
  (next_task, next_event) = add_both(edit second, origins[1], name)
  expect (task.id, event.id) == (next_task.id, next_event.id)
  expect task.is_same_as(next_task) == is_same and event.is_same_as(next_event) == is_same
}

test "a renamed task and a postponed event are the same ones, even if they had no origin" {
  var library = two_series()
  (task, event) = add_both(edit library, each("one", ""), "Cy")
  for (name, date) in [("Di", "2027-04-22"), ("Ed", "2027-04-29")] {
    library.change(story_time_id, today, name, it => {
      _ = it.change_master(:revise(1, name, 2))
      it.revise_event(1, day(date), name)
    })

    (later_task, later_event) =
      added(read_backup(json.encode(library), "") else panic("unreadable"))
    expect later_task.is_same_as(task) and later_event.is_same_as(event)
  }
}

test "a series passes over the event ids of one with its calendar id, but only as it adds an event" {
  var later = Series("Later")
  later.skip_event_ids_below(5)
  var library = Library(Series("Mine"))
  library.add_all(Library(later), today, "added")
  library.change("Mine", today, "", it => _ = it.change_master(:add(none, "Cake", 1, today)))
  expect library.first().next_event_id == 0
  library.change("Mine", today, "", it => it.add_events([today, today + 7], ""))
  expect library.first().events.keys() == [5, 6]
}
