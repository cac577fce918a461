// The days on which nothing can be due.
import json { Json }
import ./days { ChosenDay, Day, Weekday, weekday }
import ./refusal { Refusal }
import ./yearly { MonthDay, Yearly, any_covers, close_same_days, leave_a_day_open, month_day }

pub const max_closure_days = 366

// A holiday or the like. Both `first` and `last` are closed.
pub data Closure { first: ChosenDay, last: ChosenDay, reason: Text = "" }
  where first <= last < first + max_closure_days

pub fn Closure.covers(self, day: Day) -> Bool { @first <= day <= @last }

pub fn Closure.every_year(self) -> Yearly {
  (first, last) = (month_day(@first), month_day(@last))

  // July 4 to the next July 4 is the whole year, and not that one day.
  if first == last and @first != @last {
    return Yearly {
      first: MonthDay { month: 1, day: 1 },
      last: MonthDay { month: 12, day: 31 },
      reason: @reason,
    }
  }

  Yearly { first, last, reason: @reason }
}

// A closure of either kind, as Dates lists it.
pub type Listed = yearly(Yearly) | once(Closure)

pub fn Listed.reason(self) -> Text {
  match self {
    :yearly(closure) => closure.reason
    :once(closure) => closure.reason
  }
}

fn Listed.covers(self, day: Day) -> Bool {
  match self {
    :yearly(closure) => closure.includes(month_day(day))
    :once(closure) => closure.covers(day)
  }
}

pub type ClosedDays {
  pub readonly weekdays: List<Weekday> = [],
  pub readonly closures: List<Closure> = [],
  pub readonly yearly: List<Yearly> = [],
}
  // Some day of the week is open, or a deadline would have nowhere to go.
  claim any open in 1..=7 { not @weekdays.has(open) }
  // So is some day of the year, which in time falls on every weekday.
  claim leave_a_day_open(@yearly)

pub ClosedDays is Json

pub fn ClosedDays.new() -> ClosedDays { ClosedDays {} }

pub fn ClosedDays.is_closed(self, day: Day) -> Bool {
  // Rule 1's claims go by this. A day is closed just if its weekday is, or a closure includes it.
  claim result
    == (@weekdays.has(weekday(day))
      or (any it in @closures { it.first <= day <= it.last })
      or (any it in @yearly { it.includes(month_day(day)) }))

  @weekdays.has(weekday(day))
    or @closures.any(closure => closure.covers(day))
    or any_covers(@yearly, day)
}

// Whether both close the same days, however they're listed and whatever the reasons.
pub fn ClosedDays.agrees_with(self, other: ClosedDays) -> Bool {
  (every each in 1..=7 { @weekdays.has(each) == other.weekdays.has(each) })
    and close_same_days(@yearly, other.yearly)
    and ((@closures + other.closures).all(closure => {
      every day in closure.first..=closure.last { @is_closed(day) == other.is_closed(day) }
    }))
}

pub fn ClosedDays.listed(self) -> List<Listed> {
  @yearly.map(it => Listed.yearly(it)) + @closures.map(it => Listed.once(it))
}

pub fn ClosedDays.closure_on(self, day: Day) -> Listed? {
  @listed().first_where(closure => closure.covers(day))
}

// Returns `day` if it's open, and otherwise the previous open day.
pub fn ClosedDays.last_open_day(self, day: Day) -> Day {
  claim result <= day and not @is_closed(result)
  claim every later in (result + 1)..=day { @is_closed(later) }
  claim terminates

  // The search ends, because it passes the earliest closure and then comes to an open weekday.
  spec open = [1, 2, 3, 4, 5, 6, 7].first_where(each => not @weekdays.has(each)) else 0
  var found = day
  while @is_closed(found) {
    decreases (max(0, found - days.first_day + 1), (weekday(found) - open).floor_mod(7))

    found -= 1
  }

  found
}

pub fn ClosedDays.close_weekday(edit self, closed: Weekday) {
  claim identical(@closures, old @closures) and identical(@yearly, old @yearly)
  claim if succeeds {
    every other in 1..=7 {
      @weekdays.has(other) == (other == closed or (old @weekdays).has(other))
    }
  }

  if not (any other in 1..=7 { other != closed and not @weekdays.has(other) }) {
    fail Refusal.no_day_left_open
  }

  if not @weekdays.has(closed) { @weekdays.push(closed) }
}

pub fn ClosedDays.open_weekday(edit self, open: Weekday) {
  claim identical(@closures, old @closures) and identical(@yearly, old @yearly)
  claim every other in 1..=7 {
    @weekdays.has(other) == (other != open and (old @weekdays).has(other))
  }

  @weekdays.retain(other => other != open)
}

pub fn ClosedDays.add_closure(edit self, closure: Closure) {
  claim identical(@weekdays, old @weekdays) and identical(@yearly, old @yearly)
  claim every other: Closure {
    @closures.has(other) == (other == closure or (old @closures).has(other))
  }

  if @closures.has(closure) { return }
  @closures.push(closure)
  @closures.sort_by(each => each.first)
}

pub fn ClosedDays.remove_closure(edit self, closure: Closure) {
  claim identical(@weekdays, old @weekdays) and identical(@yearly, old @yearly)
  claim every other: Closure {
    @closures.has(other) == (other != closure and (old @closures).has(other))
  }

  @closures.retain(other => other != closure)
}

pub fn ClosedDays.add_yearly(edit self, closure: Yearly) {
  if @yearly.has(closure) { return }
  listed = (@yearly + [closure]).sorted_by(each => each.first)
  if not leave_a_day_open(listed) { fail Refusal.whole_year_closed }
  @yearly = listed
}

pub fn ClosedDays.remove_yearly(edit self, closure: Yearly) {
  @yearly.retain(other => other != closure)
}
