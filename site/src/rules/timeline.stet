// Lays a checklist out as a hanging mobile, in which a thread joins each task to its parent.
import ./checklist { Row }
import ./closed_days { ClosedDays }
import ./days { Day }
import ./event { Event }
import ./outline { Outline, TaskId }

const margin_days = 2
const max_labels = 6

pub data Line {
  row: Row,
  // A task whose parent isn't on the checklist hangs from the nearest ancestor that is.
  depth: Size,
  hangs_from: Day,
  has_children: Bool,
  // The days of the threads that run on past this line, to tasks below it.
  passing: List<Day>,
}

// The days that are drawn, from `first` to `last`.
pub data Span { first: Day, last: Day } where first <= last

// The master is drawn as the checklist of an imaginary event, with no closed days and no marks.
pub const sample_day = 20_000

pub fn master_rows(outline: Outline) -> List<Row> {
  checklist.checklist(outline, Event { id: -1, day: sample_day }, ClosedDays())
}

pub fn lines(outline: Outline, rows: [Row], event_day: Day) -> List<Line> {
  parents = rows.map(row => listed_ancestor(outline, rows, row.task.id))
  var found = List<Line>()
  for at, row in rows {
    parent = parents[at]
    threads = parents[(at + 1)..].filter_map(above => above).filter(above => above < at)
    found.push(Line {
      row,
      depth: if parent is some(above) { found[above].depth + 1 } else { 0 },
      hangs_from: if parent is some(above) { rows[above].due } else { event_day },
      has_children: parents.has(at),
      passing: Set.of(threads.map(above => rows[above].due)).keys(),
    })
  }

  found
}

fn listed_ancestor(outline: Outline, rows: [Row], task: TaskId) -> Size? {
  parent = try outline.parent_of(task)
  rows.find_where(row => row.task.id == parent.id) else listed_ancestor(outline, rows, parent.id)
}

pub fn span(rows: [Row], event_day: Day) -> Span {
  claim result.covers(event_day) and (every row in rows { result.covers(row.due) })

  var first = event_day, last = event_day
  for row in rows { (first, last) = (min(first, row.due), max(last, row.due)) }
  Span { first: first - margin_days, last: last + margin_days }
}

pub fn Span.covers(self, day: Day) -> Bool { @first <= day <= @last }

pub fn Span.day_count(self) -> Int { @last - @first + 1 }

// Returns how far across the middle of a day is, in percent.
pub fn Span.percent(self, day: Day) -> F64 { (F64(day - @first) + 0.5) * @day_percent() }

pub fn Span.day_percent(self) -> F64 { 100.0 / F64(@day_count()) }

// Returns a few days to label, which are whole weeks from the event.
pub fn Span.labels(self, event_day: Day) -> List<Day> {
  step = 7 * @day_count().ceil_div(7 * max_labels)
  start = @first + (event_day - @first).floor_mod(step)
  List.filled_by((@last - start).floor_div(step) + 1, count => start + count * step)
}
