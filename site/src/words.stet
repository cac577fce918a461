// How the page words dates and timings.
import locale
import ./rules/checklist { Row }
import ./rules/closed_days { ClosedDays, Listed }
import ./rules/days { Day }
import ./rules/event { Event, Mark }
import ./rules/library { Library, differences }
import ./rules/outline { Lead, Outline, TaskId }
import ./rules/refusal { Refusal }
import ./rules/series { SeriesId }
import ./rules/yearly { Yearly }

pub fn month_and_day(day: Day) -> Text { locale.date(days.to_date(day), :month_and_day) }

// Such as "Thu Jan 21".
pub fn short_date(day: Day) -> Text {
  "{locale.date(days.to_date(day), :short_weekday)} {month_and_day(day)}"
}

pub fn day_range(first: Day, last: Day) -> Text {
  if first == last {
    month_and_day(first)
  } else {
    "{month_and_day(first)} to {month_and_day(last)}"
  }
}

fn yearly_range(closure: Yearly) -> Text {
  day_range(closure.first.in_leap_year(), closure.last.in_leap_year())
}

// Such as "Dec 24 to Jan 2, 2028" or "Dec 24 to Jan 2, every year".
pub fn closure_dates(listed: Listed) -> Text {
  match listed {
    :yearly(closure) => "{yearly_range(closure)}, every year"
    :once(closure) => "{day_range(closure.first, closure.last)}, {days.to_date(closure.last).year}"
  }
}

pub fn reopen_label(listed: Listed) -> Text {
  match listed {
    :yearly(_) => "Reopen {closure_dates(listed)}"
    :once(closure) => "Reopen {day_range(closure.first, closure.last)}"
  }
}

pub fn reopened(listed: Listed) -> Text {
  match listed {
    :yearly(closure) => "Removed the closure of {yearly_range(closure)} for every year."
    :once(closure) => "Removed the closure of {day_range(closure.first, closure.last)}."
  }
}

pub fn full_date(day: Day) -> Text { locale.date(days.to_date(day), :full) }

pub fn event_name(event: Event) -> Text {
  if event.name.is_empty() { "{month_and_day(event.day)} event" } else { event.name }
}

// Such as "Ada, Mar 18". An event with no name is already called by its date.
pub fn dated_event_name(event: Event) -> Text {
  if event.name.is_empty() { event_name(event) } else { "{event.name}, {month_and_day(event.day)}" }
}

// Names a library's one series, or counts its several.
pub fn all_series(library: Library) -> Text {
  if library.series.size == 1 { "“{library.first().name}”" } else { "{library.series.size} series" }
}

// Such as "Ada, of Evenings", or just "Ada" if the series needs no naming.
pub fn event_of(event: Event, series_name: Text?) -> Text {
  if series_name is some(name) { "{event_name(event)}, of {name}" } else { event_name(event) }
}

pub fn day_count(count: Int) -> Text { count.with_noun("day", "days") }

pub fn countdown(day: Day, today: Day) -> Text {
  match day - today {
    0 => "Today"
    1 => "Tomorrow"
    -1 => "Yesterday"
    else => if day > today { "In {day_count(day - today)}" } else { "{day_count(today - day)} ago" }
  }
}

// Such as "3 days before".
pub fn lead(days_before: Lead) -> Text {
  if days_before == 0 { return "Same day as" }
  "{day_count(days_before.abs())} {if days_before > 0 { "before" } else { "after" }}"
}

pub fn parent_name(outline: Outline, task: TaskId) -> Text {
  if outline.parent_of(task) is some(parent) { "“{parent.title}”" } else { "the event" }
}

// Such as "3 days before “Publicity”".
pub fn timing(outline: Outline, task: outline.Task) -> Text {
  "{lead(task.lead)} {parent_name(outline, task.id)}"
}

// Says why a calculated deadline is earlier than counting back would make it.
pub fn move_reason(row: Row, closed: ClosedDays) -> Text? {
  if not row.is_calculated() or row.due == row.landing() { return none }
  reason = closed.closure_on(row.landing())?.reason() else ""
  "Moved from {short_date(row.landing())}: {if reason.is_empty() { "closed" } else { reason }}"
}

// A task that's no longer in the master leaves the checklist once nothing holds it there. This is
// empty if the task will stay when it's given `mark`.
pub fn leaving_notice(event: Event, task: outline.Task, mark: Mark) -> Text {
  if checklist.asks_for(task, event) or not mark.is_blank() { return "" }
  "“{task.title}” has gone, since it's no longer in the master."
}

pub fn closed_because(closed: ClosedDays, day: Day) -> Text {
  reason = closed.closure_on(day)?.reason() else ""
  if reason.is_empty() { "Closed" } else { "Closed: {reason}" }
}

// Says how far a task is from the event itself, such as "13 days out".
pub fn from_event(days_before: Int) -> Text {
  if days_before == 0 { return "On the day" }
  "{day_count(days_before.abs())} {if days_before > 0 { "out" } else { "after" }}"
}

fn quoted(names: [Text]) -> Text { names.map(name => "“{name}”").join(", ") }

// Says what Undo or Redo has done, apart from changing the series that's on the screen.
pub fn undone(button: Str, before: Library, after: Library, on_screen: SeriesId?) -> Text? {
  found = differences(before, after, on_screen)
  var parts = List<Text>()
  if not found.added.is_empty() { parts.push("brought back {quoted(found.added)}") }
  if not found.removed.is_empty() { parts.push("removed {quoted(found.removed)}") }
  if not found.changed.is_empty() { parts.push("changed {quoted(found.changed)}") }
  if before.closed != after.closed and after.series.size > 1 {
    parts.push("changed the closed days, for every series")
  }

  if parts.is_empty() { none } else { "{button} {parts.join(", and ")}." }
}

pub fn refused(reason: Refusal) -> Text {
  match reason {
    :no_such_series => "That series is no longer there."
    :no_such_task => "That task is no longer there."
    :no_such_event => "That event is no longer there."
    :changed_elsewhere =>
      "This has been changed in another tab. Open it again to see how it stands."
    :no_title => "Give the task a name."
    :bad_timing => "Enter a whole number of days, from 0 to 365."
    :bad_date => "Enter a date from {days.first_year} to {days.last_year}."
    :title_taken => "There's already a task with that name in the same place."
    :inside_itself => "A task can't hang from one of its own subtasks."
    :parent_not_in_master => "The task that it hangs from has to be in the master first."
    :day_taken => "There's already an event on that date."
    :name_taken(name) => "There's already a series called “{name}”."
    :only_series => "The only series can't be deleted."
    :no_day_left_open => "At least one day of the week has to stay open."
    :whole_year_closed => "At least one day of the year has to stay open."
    :dates_clash(event, title) => {
      "Two tasks would become one “{title}”, but {event_with_date(event)} has a different date "
        + "set by hand for each. Change one of those dates first."
    }
    :deadline_out_of_range(event, title) => {
      "“{title}” couldn't keep its deadline for {event_with_date(event)}, since that isn't a date "
        + "from {days.first_year} to {days.last_year}."
    }
  }
}

// Events that were added together share a name, so only the date tells them apart.
fn event_with_date(event: Event) -> Text {
  date = locale.date(days.to_date(event.day))
  if event.name.is_empty() { "the event on {date}" } else { "{event.name} ({date})" }
}

expect [98, 99, 100, 101, 102].map(day => countdown(day, 100))
  == ["2 days ago", "Yesterday", "Today", "Tomorrow", "In 2 days"]
