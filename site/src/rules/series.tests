import ./helpers { day, today }

const january = 0
const february = 1
const publicity = 0
const posters = 1

fn sample() -> Series {
  var series = Series("Evenings")
  _ = series.change_master(:add(none, "Publicity", 14, today))
  _ = series.change_master(:add(publicity, "Posters", 3, today))
  _ = series.add_event(day("2027-01-21"), "")
  _ = series.add_event(day("2027-02-18"), "")
  series
}

fn listed(series: Series, id: EventId) -> List<Text> {
  series.rows(series.event(id)).map(row => "{row.task.title} {days.to_date(row.due)}")
}

test "a tick holds one event's task still, until it's taken off" {
  var series = sample()
  series.tick(january, posters)
  _ = series.change_master(:revise(publicity, "Publicity", 7))
  expect listed(series, january) == ["Publicity 2027-01-14", "Posters 2027-01-04"]
  expect listed(series, february) == ["Publicity 2027-02-11", "Posters 2027-02-08"]
  series.untick(january, posters)
  expect listed(series, january) == ["Publicity 2027-01-14", "Posters 2027-01-11"]
}

test "a task that's removed and added again is listed once, with its tick" {
  var series = sample()
  series.tick(january, posters)
  _ = series.change_master(:remove(posters))
  _ = series.change_master(:add(publicity, "Posters", 5, today))
  expect listed(series, january) == ["Publicity 2027-01-07", "Posters 2027-01-04"]
  expect listed(series, february) == ["Publicity 2027-02-04", "Posters 2027-01-30"]
}

test "a one-off task is on just its own event's checklist" {
  var series = sample()
  banner = series.add_one_off(february, publicity, "Banner", 1)
  expect listed(series, january).size == 2
  expect listed(series, february).last() == "Banner 2027-02-03"
  series.tick(february, banner)
  series.take_off_checklist(february, banner)
  expect listed(series, february).size == 2
}

test "two events can't share a day, and a new one never inherits from a deleted one" {
  var series = sample()
  expect series.add_event(day("2027-01-21"), "") fails :day_taken
  expect series.revise_event(february, day("2027-01-21"), "") fails :day_taken
  _ = series.add_one_off(february, none, "Banner", 1)
  series.remove_event(february)
  again = series.add_event(day("2027-02-18"), "")
  expect listed(series, again).size == 2
}

test "renaming an event that's put away leaves it put away" {
  var series = sample()
  series.put_away(january, true)
  series.revise_event(january, day("2027-01-21"), "Ada")
  expect series.event(january).is_put_away
}

test "a series reads back as it was saved" {
  var series = sample()
  series.tick(january, posters)
  _ = series.add_one_off(february, none, "Banner", 1)
  expect json.try_decode<Series>(json.encode(series)) == series
}
