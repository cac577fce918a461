// A first visit shows a series that's under way, dated around today.
import time
import ./rules/closed_days { Closure }
import ./rules/days { Day }
import ./rules/event { Mark }
import ./rules/outline { Lead, TaskId }
import ./rules/series { Series, SeriesId }

const monday = 1
const thursday = 4
const sunday = 7

// No date in the example is more days than this from today.
const max_reach = 120

const authors: List<Text> = ["Mara Okafor", "Tomás Reyes", "Ingrid Halloran", "Wen Zhao"]

// Each task has its depth, its title and its lead.
const tasks: List<(Size, Text, Lead)> = [
  (0, "Confirm the author", 35),
  (1, "Send the invitation", 7),
  (1, "Get a photo and biography", -7),
  (0, "Publicity goes out", 10),
  (1, "Put up the posters", 3),
  (2, "Print the posters", 2),
  (3, "Design the poster", 3),
  (1, "Write the newsletter piece", 5),
  (0, "Fill the display table", 6),
  (1, "Order signing copies", 14),
  (0, "Set up the room", 0),
  (1, "Find two volunteers", 7),
  (1, "Buy refreshments", 1),
  (0, "Thank the author", -2),
]

pub fn around(today: Day, id: SeriesId) -> Series {
  // A device's clock may be years out.
  near = days.within_limits(today, max_reach)
  var series = build(near) catch _ { panic("the example was refused") }
  series.id = id
  series.calendar_id = id
  series
}

fn build(today: Day) -> Series {
  var series = Series("Author evenings")
  series.is_example = true
  series.closed.close_weekday(sunday)
  series.closed.close_weekday(monday)
  add_tasks(edit series, today)

  first_night = days.start_of_week(today, monday) + 14 + (thursday - monday)
  for number, author in authors { _ = series.add_event(first_night + 28 * number, author) }
  training = first_night + 22
  series.closed.add_closure(Closure { first: training, last: training, reason: "Staff training" })

  tick_what_is_past(edit series, today)
  add_exceptions(edit series, first_night + 28)
  series
}

fn add_tasks(edit series: Series, today: Day) {
  var ancestors = List<TaskId>()
  for (depth, title, lead) in tasks {
    ancestors.truncate(depth)
    id = series.change_master(:add(ancestors.last(), title, lead, today))
    ancestors.push(id)
  }
}

// One task is left unticked, to show what an overdue one looks like.
fn tick_what_is_past(edit series: Series, today: Day) {
  for event in series.events_by_date() {
    for row in series.rows(event) {
      if row.due < today and row.task.title != "Order signing copies" {
        series.tick(event.id, row.task.id)
      }
    }
  }
}

fn add_exceptions(edit series: Series, night: Day) {
  event = series.event_on(night) else panic("the example has an event on this night")
  for row in series.rows(event) {
    if row.task.title == "Print the posters" {
      note = "The print shop is away the week after."
      series.set_mark(event.id, row.task.id, Mark { date_by_hand: night - 22, note })
    } else if row.task.title == "Set up the room" {
      _ = series.add_one_off(event.id, row.task.id, "Book a sign language interpreter", 20)
    }
  }
}

test "the example can be built on any day of the week" {
  for today in 20_822..20_829 { expect around(today, "").events.size == 4 }
}

test "the example can be built on a device whose clock has been reset to 1970" {
  expect around(0, "").events.size == 4
}

test "the example can be built on any date that a clock can give" (today: time.DayNumber) {
  expect around(today, "").events.size == 4
}
