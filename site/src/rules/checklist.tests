import ./helpers { day }

const publicity = 0
const posters = 1
const design = 2
const thanks = 3

fn sample() -> Outline {
  var outline = Outline()
  _ = outline.add(none, "Publicity", 11, :master)
  _ = outline.add(publicity, "Posters", 3, :master)
  _ = outline.add(posters, "Design", 1, :master)
  _ = outline.add(none, "Thanks", -3, :master)
  outline
}

// This is a Thursday.
fn evening() -> Event { Event { id: 0, day: day("2027-01-21") } }

fn closed_on_sundays() -> ClosedDays {
  var closed = ClosedDays()
  closed.close_weekday(7)
  closed
}

fn deadlines(outline: Outline, event: Event) -> List<Text> {
  checklist(outline, event, closed_on_sundays()).map(row => "{days.to_date(row.due)}")
}

test "children count from the day that their parent moved to" {
  // Publicity lands on Sunday the 10th, and Thanks on Sunday the 24th.
  expect deadlines(sample(), evening()) == ["2027-01-09", "2027-01-06", "2027-01-05", "2027-01-23"]
}

test "a date set by hand stays, even on a closed day, and children count from it" {
  var event = evening()
  event.marks[posters] = Mark { date_by_hand: day("2027-01-03") }
  expect deadlines(sample(), event) == ["2027-01-09", "2027-01-03", "2027-01-02", "2027-01-23"]
}

test "a change to the master flows around a finished task" {
  var event = evening(), outline = sample()
  event.marks[design] = Mark { ticked_for: day("2027-01-05") }
  outline.revise(publicity, "Publicity", 7)
  expect deadlines(outline, event) == ["2027-01-14", "2027-01-11", "2027-01-05", "2027-01-23"]
}

test "a removed task stays only where it's marked" {
  var event = evening(), outline = sample()
  event.marks[posters] = Mark { note: "Ask Sam" }
  outline.remove(publicity)
  expect deadlines(outline, event) == ["2027-01-06", "2027-01-23"]
  expect deadlines(outline, evening()) == ["2027-01-23"]
}

test "skipping a task skips those under it, apart from any that are done" {
  var event = evening()
  event.marks[publicity] = Mark { is_skipped: true }
  event.marks[posters] = Mark { ticked_for: day("2027-01-06") }
  rows = checklist(sample(), event, ClosedDays())
  expect rows.map(row => row.status()) == [:skipped, :done, :skipped, :open]
  expect progress(rows) == Progress { done: 1, total: 2 }
}
