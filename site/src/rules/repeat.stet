// Lists the dates of an event that repeats.
import ./days { ChosenDay, Day }

pub const max_count = 52

pub type Count = Int where 1 <= it <= max_count

pub table Repeat | label: Str {
  once           | "Doesn't repeat"
  same_weekday   | "Monthly, on the same weekday"
  last_weekday   | "Monthly, on the last such weekday"
  same_date      | "Monthly, on the same date"
  weekly         | "Every week"
  two_weekly     | "Every two weeks"
  four_weekly    | "Every four weeks"
}

pub fn dates(first: ChosenDay, repeat: Repeat, count: Count) -> List<ChosenDay> {
  total = if repeat == :once { 1 } else { count }
  List.filled_by(total, number => nth(first, repeat, number)).filter_map(day => ChosenDay.of(day))
}

fn nth(first: Day, repeat: Repeat, number: Int) -> Day {
  if number == 0 { return first }
  date = days.to_date(first)
  month = date.year_month().plus_months(number) else panic("chosen dates end long before 9999")
  (start, end) = (month.first_day().day_number(), month.last_day().day_number())
  last_such = days.start_of_week(end, days.weekday(first))

  // A month that has no 31st, or no fifth Thursday, uses its last.
  match repeat {
    :once => first
    :same_weekday => {
      first_such = days.start_of_week(start + 6, days.weekday(first))
      min(first_such + 7 * ((date.day - 1) / 7), last_such)
    }
    :last_weekday => last_such
    :same_date => min(start + date.day - 1, end)
    :weekly => first + 7 * number
    :two_weekly => first + 14 * number
    :four_weekly => first + 28 * number
  }
}
