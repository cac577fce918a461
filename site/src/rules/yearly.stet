// Closures that come round on the same months and days every year.
import time
import ./days { Day }

// A leap year, and so one that has every month and day.
const leap_year = 2000

// The calendar repeats every 400 years, which is also a whole number of weeks.
const cycle_days = 146_097

pub data MonthDay { month: time.Month, day: time.Day }
  where day <= time.days_in_month(leap_year, month)

pub MonthDay is Ordered

pub fn MonthDay.in_leap_year(self) -> Day {
  time.Date { year: leap_year, month: @month, day: @day }.day_number()
}

pub fn month_day(day: Day) -> MonthDay {
  date = time.Date.from_day_number(day.floor_mod(cycle_days))
  MonthDay { month: date.month, day: date.day }
}

// Both `first` and `last` are closed. If `last` is earlier in the year, it runs over New Year.
pub data Yearly { first: MonthDay, last: MonthDay, reason: Text = "" }

pub fn Yearly.includes(self, date: MonthDay) -> Bool {
  if @first <= @last { @first <= date <= @last } else { @first <= date or date <= @last }
}

pub fn any_covers(closures: [Yearly], day: Day) -> Bool {
  // This spares a library that has none from working out the date.
  if closures.is_empty() { return false }
  date = month_day(day)
  closures.any(closure => closure.includes(date))
}

// The days from `days.first_day` are those of the leap year.
pub fn leave_a_day_open(closures: [Yearly]) -> Bool {
  any day in days.first_day..(days.first_day + 366) { not any_covers(closures, day) }
}

pub fn close_same_days(a: [Yearly], b: [Yearly]) -> Bool {
  every day in days.first_day..(days.first_day + 366) { any_covers(a, day) == any_covers(b, day) }
}
