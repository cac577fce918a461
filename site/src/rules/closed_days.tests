import ./helpers { day, every_year }

test "a closed day gives way to the previous open one, across a closure and a weekend" {
  var closed = ClosedDays()
  closed.close_weekday(6)
  closed.close_weekday(7)
  closed.add_closure(Closure { first: day("2027-01-11"), last: day("2027-01-12") })

  expect closed.last_open_day(day("2027-01-13")) == day("2027-01-13")
  expect closed.last_open_day(day("2027-01-12")) == day("2027-01-08")
  closed.open_weekday(6)
  expect closed.last_open_day(day("2027-01-12")) == day("2027-01-09")
}

test "the last open weekday can't be closed" {
  var closed = ClosedDays()
  for each in [1, 2, 3, 3, 5, 6, 7] { closed.close_weekday(each) }
  expect closed.close_weekday(4) fails :no_day_left_open
  expect closed.last_open_day(day("2027-01-13")) == day("2027-01-07")
}

test "a day stays closed while any closure covers it" {
  long = Closure { first: day("2027-03-01"), last: day("2027-03-05") }
  short = Closure { first: day("2027-03-05"), last: day("2027-03-05") }
  var closed = ClosedDays()
  for closure in [short, long, long] { closed.add_closure(closure) }
  expect closed.closures == [long, short]
  closed.remove_closure(long)
  expect closed.is_closed(day("2027-03-05")) and not closed.is_closed(day("2027-03-04"))
}

test "saved days with nothing open aren't read" {
  expect json.try_decode<ClosedDays>(`{"weekdays":[1,2,3,4,5,6]}`) is not none
  expect json.try_decode<ClosedDays>(`{"weekdays":[1,2,3,4,5,6,7]}`) is none
}

test "closed days agree if they close the same days, however those were entered" {
  (first, last) = (helpers.day("2027-03-06"), helpers.day("2027-03-09"))
  mine = ClosedDays { weekdays: [7, 1], closures: [Closure { first, last, reason: "Painting" }] }
  ends: List<Closure> = [Closure { first, last: first }, Closure { first: last, last }]
  expect mine.agrees_with(ClosedDays { weekdays: [1, 7], closures: ends })
  for other in [
    ClosedDays { weekdays: [1, 7], closures: ends[..1] },
    ClosedDays { weekdays: [1, 7, 2], closures: ends },
  ] {
    expect not mine.agrees_with(other) and not other.agrees_with(mine)
  }
}

test "yearly closures agree if they close the same days, in leap years too" {
  whole = ClosedDays { yearly: [every_year("2027-02-27", "2027-03-02", "Stocktake")] }
  ends: List<Yearly> = [
    every_year("2030-02-27", "2030-02-28"), every_year("2030-03-01", "2030-03-02"),
  ]
  expect whole.agrees_with(ClosedDays { yearly: ends + [every_year("2028-02-29", "2028-02-29")] })
  for other in [
    ClosedDays { yearly: ends },
    ClosedDays { closures: [Closure { first: day("2027-02-27"), last: day("2027-03-02") }] },
    ClosedDays(),
  ] {
    expect not whole.agrees_with(other) and not other.agrees_with(whole)
  }

  var repeated = copy whole
  repeated.add_closure(Closure { first: day("2031-03-01"), last: day("2031-03-01") })
  expect whole.agrees_with(repeated) and repeated.agrees_with(whole)
}
