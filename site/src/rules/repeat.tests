import ./helpers { day }

fn listed(first: Str, repeat: Repeat) -> Text {
  found = dates(day(first), repeat, 4).map(each => days.to_date(each))
  found.map(date => "{date.month.zero_pad(2)}-{date.day.zero_pad(2)}").join(" ")
}

test "a monthly event keeps its weekday, and its week of the month" {
  expect listed("2027-01-21", :same_weekday) == "01-21 02-18 03-18 04-15"
  expect listed("2027-01-28", :same_weekday) == "01-28 02-25 03-25 04-22"
  expect listed("2027-01-28", :last_weekday) == "01-28 02-25 03-25 04-29"
}

test "a short month uses its last such day, and later months go back to the pattern" {
  expect listed("2027-12-31", :same_date) == "12-31 01-31 02-29 03-31"
  expect listed("2027-01-29", :same_weekday) == "01-29 02-26 03-26 04-30"
}

test "weekly patterns count in whole weeks" {
  expect listed("2027-01-21", :once) == "01-21"
  expect listed("2027-01-21", :weekly) == "01-21 01-28 02-04 02-11"
  expect listed("2027-01-21", :two_weekly) == "01-21 02-04 02-18 03-04"
  expect listed("2027-01-21", :four_weekly) == "01-21 02-18 03-18 04-15"
}

test "the dates begin with the first and never repeat" (
  first: ChosenDay,
  repeat: Repeat,
  count: Count,
) {
  found = dates(first, repeat, count)
  expect found[0] == first
  for at in 1..found.size { expect found[at - 1] < found[at] }
}
