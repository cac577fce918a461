// The rules count in whole days, so time zones and clock changes can't move a deadline.
import time

// A date, as the number of days since January 1, 1970.
pub type Day = Int

pub const first_year = 2000
pub const last_year = 2199
pub const first_day = 10_957
const last_day = 84_005

// A date that someone may enter. The limits are there to catch a half-typed year.
pub type ChosenDay = Int where first_day <= it <= last_day

// Monday is 1, and Sunday is 7.
pub type Weekday = Int where 1 <= it <= 7

pub fn weekday(day: Day) -> Weekday {
  // Day 0 was a Thursday.
  (day + 3).floor_mod(7) + 1
}

pub fn start_of_week(day: Day, first_weekday: Weekday) -> Day {
  claim weekday(result) == first_weekday and day - 7 < result <= day

  day - (weekday(day) - first_weekday).floor_mod(7)
}

pub fn chosen(date: time.Date?) -> ChosenDay? { ChosenDay.of((try date).day_number()) }

// Returns the nearest day from which any that's within `margin` days can be chosen.
pub fn within_limits(day: Day, margin: u8) -> Day {
  day.clamp(first_day + margin, last_day - margin)
}

// Only a file that was written by hand could lead outside the years 0 to 9999. Such a day is shown
// as the nearest date that exists, so that the page can still be used to mend it.
pub fn to_date(day: Day) -> time.Date { time.Date.from_day_number(day.clamp(-719_528, 2_932_896)) }

test "weekdays agree with the calendar" (day: ChosenDay) {
  expect weekday(day) == to_date(day).weekday()
}

test "a date can be chosen from the first year to the last" {
  expect chosen(time.Date.of(first_year - 1, 12, 31)) is none
  expect chosen(time.Date.of(first_year, 1, 1)) is not none
  expect chosen(time.Date.of(last_year, 12, 31)) is not none
  expect chosen(time.Date.of(last_year + 1, 1, 1)) is none
}
