// Closures that come round on the same months and days every year.
import time
import ./days { Day, Weekday, weekday }

// A leap year, and so one that has every month and day.
const leap_year = 2000

// The calendar repeats every 400 years, which is also a whole number of weeks.
const cycle_days = 146_097

pub data MonthDay { month: time.Month, day: time.Day }
  where day <= time.days_in_month(leap_year, month)

pub MonthDay is Ordered

pub fn MonthDay.in_leap_year(self) -> Day {
  time.Date { year: leap_year, month: @month, day: @day }.day_number()
}

pub fn month_day(day: Day) -> MonthDay {
  date = time.Date.from_day_number(day.floor_mod(cycle_days))
  MonthDay { month: date.month, day: date.day }
}

// Going by a day's place in the cycle gives its true month and day, in every year.
pub proof fn month_day_is_the_calendars(date: time.Date) {
  claim month_day(date.day_number()).month == date.month
  claim month_day(date.day_number()).day == date.day

  cycles = Int(date.day_number()).floor_div(cycle_days)
  twin = time.Date { ..date, year: date.year - 400 * cycles }
  prove time.is_leap_year(twin.year) == time.is_leap_year(date.year)
  prove twin.day_number() == date.day_number() - cycles * cycle_days
  time.epoch_day_round_trip(twin)
}

// Both `first` and `last` are closed. If `last` is earlier in the year, it runs over New Year.
pub data Yearly { first: MonthDay, last: MonthDay, reason: Text = "" }

pub fn Yearly.includes(self, date: MonthDay) -> Bool {
  if @first <= @last { @first <= date <= @last } else { @first <= date or date <= @last }
}

pub fn any_covers(closures: [Yearly], day: Day) -> Bool {
  // This spares a library that has none from working out the date.
  if closures.is_empty() { return false }
  date = month_day(day)
  closures.any(closure => closure.includes(date))
}

// The leap year begins on `days.first_day`, so this tries every month and day.
pub fn leave_a_day_open(closures: [Yearly]) -> Bool {
  any day in days.first_day..(days.first_day + 366) { not any_covers(closures, day) }
}

pub fn close_same_days(a: [Yearly], b: [Yearly]) -> Bool {
  every day in days.first_day..(days.first_day + 366) { any_covers(a, day) == any_covers(b, day) }
}

// Returns a day that has the month and day of one in the leap year, and falls on the given weekday.
pub spec fn same_date_on(day: Day, wanted: Weekday) -> Day {
  require days.first_day <= day < days.first_day + 366
  claim 0 <= result < cycle_days and weekday(result) == wanted
  claim month_day(result) == month_day(day)

  // Four years move the weekday on by five, so seven leap years in a row meet every weekday.
  leaps = (3 * (wanted - weekday(day))).floor_mod(7)
  date = time.Date.from_day_number(day)
  proof time.date_round_trip_from_day(day)
  prove date.year == leap_year
  twin = time.Date { ..date, year: leap_year + 4 * leaps }
  prove twin.day_number() == day + 1461 * leaps
  proof time.epoch_day_round_trip(twin)
  day + 1461 * leaps
}

// How far back from `day` it is to one that has the same place in the cycle as `like`.
pub spec fn days_back_to(like: Day, day: Day) -> Int { (day - like).floor_mod(cycle_days) }

// Returns the first day of the leap year, from `from` on, that none of the closures covers.
pub spec fn open_day_from(closures: [Yearly], from: Day) -> Day {
  require days.first_day <= from <= days.first_day + 366
  require any day in from..(days.first_day + 366) { not any_covers(closures, day) }
  claim from <= result < days.first_day + 366 and not any_covers(closures, result)
  decreases days.first_day + 366 - from

  if any_covers(closures, from) { open_day_from(closures, from + 1) } else { from }
}

pub proof fn leap_year_has(date: MonthDay) {
  claim days.first_day <= date.in_leap_year() < days.first_day + 366
  claim month_day(date.in_leap_year()) == date
}

pub proof fn is_within_a_year(from: time.Date, to: time.Date) {
  require to.day_number() <= from.day_number() + 365
  claim (to.year, to.month, to.day) <= (from.year + 1, from.month, from.day)
}
