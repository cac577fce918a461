// How the page words dates and timings.
import locale
import ./rules/checklist { Row }
import ./rules/closed_days { ClosedDays }
import ./rules/days { Day }
import ./rules/event { Event, Mark }
import ./rules/outline { Lead, Outline, TaskId }

pub fn month_and_day(day: Day) -> Text { locale.date(days.to_date(day), :month_and_day) }

// Such as "Thu Jan 21".
pub fn short_date(day: Day) -> Text {
  "{locale.date(days.to_date(day), :short_weekday)} {month_and_day(day)}"
}

pub fn day_range(first: Day, last: Day) -> Text {
  if first == last {
    month_and_day(first)
  } else {
    "{month_and_day(first)} to {month_and_day(last)}"
  }
}

pub fn full_date(day: Day) -> Text { locale.date(days.to_date(day), :full) }

pub fn event_name(event: Event) -> Text {
  if event.name.is_empty() { "{month_and_day(event.day)} event" } else { event.name }
}

pub fn day_count(count: Int) -> Text { count.with_noun("day", "days") }

pub fn countdown(day: Day, today: Day) -> Text {
  match day - today {
    0 => "Today"
    1 => "Tomorrow"
    -1 => "Yesterday"
    else => if day > today { "In {day_count(day - today)}" } else { "{day_count(today - day)} ago" }
  }
}

// Such as "3 days before".
pub fn lead(days_before: Lead) -> Text {
  if days_before == 0 { return "Same day as" }
  "{day_count(days_before.abs())} {if days_before > 0 { "before" } else { "after" }}"
}

pub fn parent_name(outline: Outline, task: TaskId) -> Text {
  if outline.parent_of(task) is some(parent) { "“{parent.title}”" } else { "the event" }
}

// Such as "3 days before “Publicity”".
pub fn timing(outline: Outline, task: outline.Task) -> Text {
  "{lead(task.lead)} {parent_name(outline, task.id)}"
}

// Says why a calculated deadline is earlier than counting back would make it.
pub fn move_reason(row: Row, closed: ClosedDays) -> Text? {
  if not row.is_calculated() or row.due == row.landing() { return none }
  reason = closed.closure_on(row.landing())?.reason else ""
  "Moved from {short_date(row.landing())}: {if reason.is_empty() { "closed" } else { reason }}"
}

// A task that's no longer in the master leaves the checklist once nothing holds it there. This is
// empty if the task will stay when it's given `mark`.
pub fn leaving_notice(event: Event, task: outline.Task, mark: Mark) -> Text {
  if checklist.asks_for(task, event) or not mark.is_blank() { return "" }
  "“{task.title}” has gone, since it's no longer in the master."
}

pub fn closed_because(closed: ClosedDays, day: Day) -> Text {
  reason = closed.closure_on(day)?.reason else ""
  if reason.is_empty() { "Closed" } else { "Closed: {reason}" }
}

// Says how far a task is from the event itself, such as "13 days out".
pub fn from_event(days_before: Int) -> Text {
  if days_before == 0 { return "On the day" }
  "{day_count(days_before.abs())} {if days_before > 0 { "out" } else { "after" }}"
}

expect [98, 99, 100, 101, 102].map(day => countdown(day, 100))
  == ["2 days ago", "Yesterday", "Today", "Tomorrow", "In 2 days"]
