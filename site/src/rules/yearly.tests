import json
import random
import ./closed_days { ClosedDays, Closure }
import ./helpers { day, every_year }

fn closed_in(year: Int, closure: Yearly) -> List<Text> {
  var closed = ClosedDays()
  closed.add_yearly(closure)
  start = time.Date.of(year, 1, 1) else panic("not a year")
  end = time.Date.of(year, 12, 31) else panic("not a year")
  start.through(end)
    .filter(date => closed.is_closed(date.day_number()))
    .map(it => "{it.month.zero_pad(2)}-{it.day.zero_pad(2)}")
}

test "a yearly closure closes the same days in every year, earlier ones too" {
  year = each(0, 1900, 1969, 1999, 2026, 2027, 2028, 2100, 2370, 9999)
  expect closed_in(year, every_year("2027-07-04", "2027-07-04")) == ["07-04"]
  expect closed_in(year, every_year("2027-12-30", "2028-01-02"))
    == ["01-01", "01-02", "12-30", "12-31"]
}

test "February 29 is closed if it's the first or last day, or falls between them" {
  (first, last, in_leap_year, otherwise) = each(
    ("2028-02-29", "2028-02-29", "02-29", ""),
    ("2028-02-29", "2028-03-01", "02-29 03-01", "03-01"),
    ("2028-02-28", "2028-02-29", "02-28 02-29", "02-28"),
    ("2027-02-28", "2027-03-01", "02-28 02-29 03-01", "02-28 03-01"),
    ("2027-02-27", "2027-02-28", "02-27 02-28", "02-27 02-28"),
    ("2027-03-01", "2027-03-02", "03-01 03-02", "03-01 03-02"),
  )

  closure = every_year(first, last)
  for year in [2000, 2032] { expect closed_in(year, closure).join(" ") == in_leap_year }
  for year in [2029, 2100] { expect closed_in(year, closure).join(" ") == otherwise }
}

test "yearly closures are listed from January, and the same one isn't added twice" {
  winter = every_year("2027-12-24", "2028-01-02")
  fourth = every_year("2030-07-04", "2030-07-04", "Fourth")
  parade = every_year("2027-07-04", "2027-07-04", "Parade")
  var closed = ClosedDays()
  for closure in [winter, parade, fourth, every_year("2028-07-04", "2028-07-04", "Parade")] {
    closed.add_yearly(closure)
  }

  expect closed.yearly == [parade, fourth, winter]
  closed.remove_yearly(parade)
  expect closed.yearly == [fourth, winter] and closed.is_closed(day("2040-07-04"))
}

test "the whole year can't be closed, by one closure or by several" {
  var closed = ClosedDays()
  for (first, last) in [
    ("2027-01-01", "2027-12-31"),
    ("2026-07-04", "2027-07-04"),
    ("2027-07-04", "2028-07-03"),
    ("2027-03-01", "2028-02-29"),
    ("2028-02-29", "2029-02-28"),
  ] {
    expect closed.add_yearly(every_year(first, last)) fails :whole_year_closed
  }

  closed.add_yearly(every_year("2027-01-01", "2027-06-30"))
  expect closed.add_yearly(every_year("2027-07-01", "2027-12-31")) fails :whole_year_closed
  expect closed.yearly.size == 1
}

test "an open day is found even if it's only February 29, on one weekday" {
  var closed = ClosedDays()
  closed.add_yearly(every_year("2028-03-01", "2029-02-28"))
  expect closed.last_open_day(day("2027-06-01")) == day("2024-02-29")
  for weekday in 2..=7 { closed.close_weekday(weekday) }
  expect closed.last_open_day(day("2027-06-01")) == day("2016-02-29")
  closed.add_closure(Closure { first: day("2016-02-29"), last: day("2016-02-29") })
  expect "{days.to_date(closed.last_open_day(day("2027-06-01")))}" == "1988-02-29"
}

test "saved yearly closures aren't read if they close the whole year, or name no real day" {
  var closed = ClosedDays()
  closed.add_yearly(every_year("2027-01-01", "2027-12-30"))
  saved = json.encode(closed)
  expect json.try_decode<ClosedDays>(saved) == closed
  expect json.try_decode<ClosedDays>(saved.replace(`"day":30`, `"day":31`)) is none
  expect json.try_decode<ClosedDays>(saved.replace(`"month":12`, `"month":2`)) is none
}

// The months and days that are passed in walking from the first day to the last, as entered.
fn walked(closure: Closure) -> Set<(Int, Int)> {
  var passed = Set<(Int, Int)>()
  for entered in closure.first..=closure.last {
    date = days.to_date(entered)
    passed.add((date.month, date.day))
    if entered > closure.first and (date.month, date.day) == (3, 1) { passed.add((2, 29)) }
  }

  passed
}

test "yearly closures close, and are refused, as a walk through their days says" (seed: u32) {
  var rng = random.new(seed), closed = ClosedDays(), model = List<Set<(Int, Int)>>()
  for _ in 0..4 {
    // Most begin near New Year or the end of February, and are very short or nearly a year long.
    near = [0, 59, rng.below(365)][rng.below(3)]
    first = day("{2026 + rng.below(4)}-01-01") + near + rng.below(5) - 2
    length = [rng.below(4), 365 - rng.below(4), rng.below(366)][rng.below(3)]
    closure = Closure { first, last: first + length }
    with_it = model + [walked(closure)]
    if Set.of(with_it.flat_map(it => it.keys())).size == 366 {
      expect closed.add_yearly(closure.every_year()) fails :whole_year_closed
    } else {
      closed.add_yearly(closure.every_year())
      model = with_it
    }

    for checked in day("2031-01-01")..day("2033-01-01") {
      date = days.to_date(checked)
      expect closed.is_closed(checked) == model.any(it => it.has((date.month, date.day)))
    }
  }
}
