// The days on which nothing can be due.
import json { Json }
import time
import ./days { ChosenDay, Day, Weekday, weekday }
import ./refusal { Refusal }
import ./yearly {
  MonthDay, Yearly, any_covers, close_same_days, days_back_to, leave_a_day_open, month_day,
  same_date_on,
}

pub const max_closure_days = 366

// A holiday or the like. Both `first` and `last` are closed.
pub data Closure { first: ChosenDay, last: ChosenDay, reason: Text = "" }
  where first <= last < first + max_closure_days

pub fn Closure.covers(self, day: Day) -> Bool { @first <= day <= @last }

// Whether a month and day is the first or the last, or falls between them. February 29 can do that
// even in a year that has none.
spec fn Closure.spans(self, month: Int, day: Int) -> Bool {
  (from, to) = (time.Date.from_day_number(@first), time.Date.from_day_number(@last))
  any year in from.year..=to.year {
    (from.year, from.month, from.day) <= (year, month, day)
      and (year, month, day) <= (to.year, to.month, to.day)
  }
}

pub fn Closure.every_year(self) -> Yearly {
  claim result.reason == @reason

  // In every year, it closes the months and days that were entered, and no others.
  claim every date: time.Date {
    result.includes(month_day(date.day_number())) == @spans(date.month, date.day)
  } by {
    yearly.month_day_is_the_calendars(date)
  }

  spec (from, to) = (time.Date.from_day_number(@first), time.Date.from_day_number(@last))
  proof time.epoch_day_is_monotonic(to, from)
  proof yearly.is_within_a_year(from, to)

  (first, last) = (month_day(@first), month_day(@last))

  // July 4 to the next July 4 is the whole year, and not that one day.
  if first == last and @first != @last {
    return Yearly {
      first: MonthDay { month: 1, day: 1 },
      last: MonthDay { month: 12, day: 31 },
      reason: @reason,
    }
  }

  Yearly { first, last, reason: @reason }
}

// A closure of either kind, as Dates lists it.
pub type Listed = yearly(Yearly) | once(Closure)

pub fn Listed.reason(self) -> Text {
  match self {
    :yearly(closure) => closure.reason
    :once(closure) => closure.reason
  }
}

fn Listed.covers(self, day: Day) -> Bool {
  match self {
    :yearly(closure) => closure.includes(month_day(day))
    :once(closure) => closure.covers(day)
  }
}

pub type ClosedDays {
  pub readonly weekdays: List<Weekday> = [],
  pub readonly closures: List<Closure> = [],
  pub readonly yearly: List<Yearly> = [],
}
  // Some day of the week is open, or a deadline would have nowhere to go.
  claim any open in 1..=7 { not @weekdays.has(open) }
  // So is some day of the year, which in time falls on every weekday.
  claim leave_a_day_open(@yearly)

pub ClosedDays is Json

pub fn ClosedDays.new() -> ClosedDays { ClosedDays {} }

pub fn ClosedDays.is_closed(self, day: Day) -> Bool {
  // Rule 1's claims go by this. A day is closed just if its weekday is, or a closure includes it.
  claim result
    == (@weekdays.has(weekday(day))
      or (any it in @closures { it.first <= day <= it.last })
      or (any it in @yearly { it.includes(month_day(day)) }))

  @weekdays.has(weekday(day))
    or @closures.any(closure => closure.covers(day))
    or any_covers(@yearly, day)
}

// Whether both close the same days, however they're listed and whatever the reasons.
pub fn ClosedDays.agrees_with(self, other: ClosedDays) -> Bool {
  (every each in 1..=7 { @weekdays.has(each) == other.weekdays.has(each) })
    and close_same_days(@yearly, other.yearly)
    and ((@closures + other.closures).all(closure => {
      every day in closure.first..=closure.last { @is_closed(day) == other.is_closed(day) }
    }))
}

pub fn ClosedDays.listed(self) -> List<Listed> {
  @yearly.map(it => Listed.yearly(it)) + @closures.map(it => Listed.once(it))
}

pub fn ClosedDays.closure_on(self, day: Day) -> Listed? {
  @listed().first_where(closure => closure.covers(day))
}

// Returns a day that neither a weekday nor a yearly closure closes.
spec fn ClosedDays.usually_open(self) -> Day {
  claim result >= 0
  claim not @weekdays.has(weekday(result)) and not any_covers(@yearly, result)

  open = [1, 2, 3, 4, 5, 6, 7].first_where(each => not @weekdays.has(each)) else 0
  same_date_on(yearly.open_day_from(@yearly, days.first_day), open)
}

// Returns `day` if it's open, and otherwise the previous open day.
pub fn ClosedDays.last_open_day(self, day: Day) -> Day {
  claim result <= day and not @is_closed(result)
  claim every later in (result + 1)..=day { @is_closed(later) }
  claim terminates

  // The search ends, because it passes the earliest dated closure, and then comes to a day that's
  // open in every cycle of the calendar.
  spec open = @usually_open()
  var found = day
  while @is_closed(found) {
    decreases (max(0, found - days.first_day + 1), days_back_to(open, found))

    found -= 1
  }

  found
}

pub fn ClosedDays.close_weekday(edit self, closed: Weekday) {
  claim identical(@closures, old @closures) and identical(@yearly, old @yearly)
  claim if succeeds {
    every other in 1..=7 {
      @weekdays.has(other) == (other == closed or (old @weekdays).has(other))
    }
  }

  if not (any other in 1..=7 { other != closed and not @weekdays.has(other) }) {
    fail Refusal.no_day_left_open
  }

  if not @weekdays.has(closed) { @weekdays.push(closed) }
}

pub fn ClosedDays.open_weekday(edit self, open: Weekday) {
  claim identical(@closures, old @closures) and identical(@yearly, old @yearly)
  claim every other in 1..=7 {
    @weekdays.has(other) == (other != open and (old @weekdays).has(other))
  }

  @weekdays.retain(other => other != open)
}

pub fn ClosedDays.add_closure(edit self, closure: Closure) {
  claim identical(@weekdays, old @weekdays) and identical(@yearly, old @yearly)
  claim every other: Closure {
    @closures.has(other) == (other == closure or (old @closures).has(other))
  }

  if @closures.has(closure) { return }
  @closures.push(closure)
  @closures.sort_by(each => each.first)
}

pub fn ClosedDays.remove_closure(edit self, closure: Closure) {
  claim identical(@weekdays, old @weekdays) and identical(@yearly, old @yearly)
  claim every other: Closure {
    @closures.has(other) == (other != closure and (old @closures).has(other))
  }

  @closures.retain(other => other != closure)
}

pub fn ClosedDays.add_yearly(edit self, closure: Yearly) {
  claim identical(@weekdays, old @weekdays) and identical(@closures, old @closures)
  claim if fails or (old @yearly).has(closure) { identical(@yearly, old @yearly) }
  claim if succeeds {
    every other: Yearly {
      @yearly.has(other) == (other == closure or (old @yearly).has(other))
    }
  }

  // It closes its own days, and no others.
  claim if succeeds {
    every day: time.DayNumber {
      @is_closed(day) == ((old self).is_closed(day) or closure.includes(month_day(day)))
    }
  }

  // It's accepted if it leaves any day open.
  claim if fails {
    every day: time.DayNumber {
      (old self).is_closed(day) or closure.includes(month_day(day))
    }
  }

  if @yearly.has(closure) { return }
  listed = (@yearly + [closure]).sorted_by(each => each.first)
  if not leave_a_day_open(listed) {
    prove every day: time.DayNumber { any_covers(listed, day) } by {
      yearly.leap_year_has(month_day(day))
    }

    fail Refusal.whole_year_closed
  }

  @yearly = listed
}

pub fn ClosedDays.remove_yearly(edit self, closure: Yearly) {
  claim identical(@weekdays, old @weekdays) and identical(@closures, old @closures)
  claim every other: Yearly {
    @yearly.has(other) == (other != closure and (old @yearly).has(other))
  }

  // Reopening closes no day, and opens only its own.
  claim every day: time.DayNumber {
    @is_closed(day) == (old self).is_closed(day)
      or (closure.includes(month_day(day)) and not @is_closed(day))
  }

  @yearly.retain(other => other != closure)
}
