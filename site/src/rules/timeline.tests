import ./checklist
import ./closed_days { ClosedDays }
import ./event { Event, Mark }

const night = 20_100

fn sample() -> Outline {
  var outline = Outline()
  publicity = outline.add(none, "Publicity", 10, :master)
  posters = outline.add(publicity, "Posters", 3, :master)
  _ = outline.add(posters, "Design", 5, :master)
  _ = outline.add(publicity, "Press", 1, :master)
  _ = outline.add(none, "Thanks", -2, :master)
  outline
}

fn lines_of(outline: Outline, event: Event) -> List<Line> {
  lines(outline, checklist.checklist(outline, event, ClosedDays()), night)
}

test "a thread runs from a parent down to its last child" {
  found = lines_of(sample(), Event { id: 0, day: night })
  expect found.map(line => night - line.hangs_from) == [0, 10, 13, 10, 0]
  expect found.map(line => line.passing) == [[], [night - 10], [night - 10], [], []]
  expect found.map(line => line.has_children) == [true, true, false, false, false]
}

test "a task that outlived its parent hangs from its grandparent" {
  var outline = sample(), event = Event { id: 0, day: night }
  event.marks[2] = Mark { ticked_for: night - 18 }
  outline.remove(1)
  design = lines_of(outline, event)[1]
  expect design.depth == 1 and design.hangs_from == night - 10
}

test "labels are whole weeks from the event, and fewer as the span grows" {
  expect Span { first: 80, last: 104 }.labels(100) == [86, 93, 100]
  expect Span { first: 30, last: 102 }.labels(100) == [30, 44, 58, 72, 86, 100]
  expect Span { first: 1, last: 4 }.percent(2) == 37.5
}
