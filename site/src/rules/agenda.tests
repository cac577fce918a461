import ./event { Mark }
import ./helpers { day, today }

const january = 0
const february = 1
const invite = 0
const chairs = 1

fn sample() -> Series {
  var series = Series("Evenings")
  _ = series.change_master(:add(none, "Invite", 32, today))
  _ = series.change_master(:add(none, "Chairs", 10, today))
  _ = series.add_event(day("2027-01-21"), "")
  _ = series.add_event(day("2027-02-18"), "")
  series
}

fn names(items: [Item]) -> List<Text> { items.map(item => "{item.row.task.title} {item.event}") }

fn week_of(series: Series, monday: Str, seen_on: Str) -> Week {
  week(all_items(series), day(monday), day(seen_on))
}

test "a week has every event's tasks, from its first day to its last" {
  found = week_of(sample(), "2027-01-11", "2027-01-13")
  expect names(found.due) == ["Chairs 0", "Invite 1"]
  expect names(found.carried_over) == ["Invite 0"]
}

test "only the present week carries tasks over" {
  expect week_of(sample(), "2027-01-18", "2027-01-17").carried_over.is_empty()
  expect week_of(sample(), "2027-01-18", "2027-01-18").carried_over.size == 3
}

test "a finished task stays in its week, and a skipped one leaves" {
  var series = sample()
  series.tick(january, invite)
  series.tick(january, chairs)
  series.set_mark(february, invite, Mark { is_skipped: true })
  found = week_of(series, "2027-01-11", "2027-01-13")
  expect names(found.due) == ["Chairs 0"] and found.carried_over.is_empty()
}

test "an event that's put away adds nothing" {
  var series = sample()
  series.put_away(january, true)
  expect names(all_items(series)) == ["Invite 1", "Chairs 1"]
}

test "a past event is under way until its last task is done" {
  var series = sample()
  series.tick(january, invite)
  expect is_under_way(series, series.events_by_date()[0], day("2027-01-22"))
  series.tick(january, chairs)
  expect is_under_way(series, series.events_by_date()[0], day("2027-01-21"))
  expect not is_under_way(series, series.events_by_date()[0], day("2027-01-22"))
}

test "on one day the sooner event's tasks come first, and then the series that was added first" {
  var library = helpers.two_series()
  library.start("club", "A book club")
  for id in ["club", helpers.story_time_id] {
    library.change(id, today, "", it => {
      owls = it.add_event(day("2027-03-18"), "Owls")
      _ = it.add_one_off(owls, none, "Signs", 14)
    })
  }

  due = combined_items(library).filter(item => item.row.due == day("2027-03-04"))
  expect due.map(item => "{item.series} {item.row.task.title}")
    == ["story-time Posters", "evenings Publicity", "story-time Signs", "club Signs"]
  expect occasions(library).map(it => it.series) == ["story-time", "evenings", "story-time", "club"]
}
