// Checks random edits as a user sees them, to whom a task is its name and its ancestors' names.
// Before each edit, it reads every checklist as a list of such paths. It makes the edit on those,
// where namesakes simply have the same path, and compares that with what the series then shows.
import random
import ./days
import ./draft { Draft }
import ./edits { Edit, edited }
import ./event { Event, Mark }
import ./helpers { today }
import ./outline { EventId, Task, TaskId }
import ./refusal { Refusal }
import ./series { Series }

// Of two namesakes, the one that's earlier here goes on.
type Standing = master | own | kept

// A task that the event lists, or a removed one that it only counts from.
data Line {
  ids: List<TaskId>,
  path: List<Text>,
  standing: Standing,
  title: Text,
  lead: Int,
  mark: Mark = Mark {},
  is_added_after: Bool = false,
}

fn Line.is(self, id: TaskId?) -> Bool { @ids.last() == id }

fn Line.is_listed(self) -> Bool { @standing != :kept or @mark != Mark {} }

fn ancestry(series: Series, task: Task) -> List<Task> {
  parent = series.outline.parent_of(task.id) else return [task]
  ancestry(series, parent) + [task]
}

fn read(series: Series, event: Event) -> List<Line> {
  var lines = List<Line>()
  for row in series.rows(event) {
    chain = ancestry(series, row.task)
    for at, task in chain {
      if lines.any(line => line.is(task.id)) { continue }
      lines.push(Line {
        ids: chain[..=at].map(it => it.id),
        path: chain[..=at].map(it => it.title.lower_ascii()),
        standing: match task.scope {
          :master => :master
          :one_off(_) => :own
          :removed => :kept
        },
        title: task.title,
        lead: task.lead,
        mark: event.mark(task.id),
        is_added_after: task.id == row.task.id and row.is_added_after,
      })
    }
  }

  lines
}

fn line_of(lines: [Line], id: TaskId) -> Line {
  lines.first_where(line => line.is(id)) else panic("the event has no task {id}")
}

fn due(lines: [Line], event: Event, line: Line) -> Int {
  if line.mark.date_by_hand is some(day) { return day }
  if line.mark.ticked_for is some(day) { return day }
  above = lines.first_where(it => it.path == line.path[..line.path.size - 1])
  from: Int = if above is some(parent) { due(lines, event, parent) } else { event.day }
  if days.to_date(from - line.lead).weekday() == 7 {
    from - line.lead - 1
  } else {
    from - line.lead
  }
}

fn path_in(lines: [Line], parent: TaskId?, title: Str) -> List<Text> {
  above: List<Text> = if parent is some(id) { line_of(lines, id).path } else { [] }
  above + [title.lower_ascii()]
}

fn lead_of(entry: Draft) -> Int {
  (entry.days else 0) * if entry.side == :before { 1 } else { -1 }
}

// Puts a task where a form says, with all that's under it.
fn put(edit lines: List<Line>, entry: Draft, standing: Standing) {
  (path, title, lead) = (path_in(lines, entry.parent, entry.title), entry.title, lead_of(entry))
  id = entry.id else return lines.push(Line { ids: [], path, standing, title, lead })
  for edit line in lines {
    depth = line.ids.find(id) else continue
    line.path = path + line.path[(depth + 1)..]
    if line.is(id) { line = Line { ..line, standing, title, lead } }
  }
}

fn remove(edit lines: List<Line>, id: TaskId) {
  standing = line_of(lines, id).standing
  for edit line in lines {
    if line.ids.has(id) and line.standing == standing { line.standing = :kept }
  }
}

fn set_mark(edit lines: List<Line>, id: TaskId, mark: Mark) {
  for edit line in lines {
    if not line.is(id) { continue }
    line.mark = mark
    if mark.ticked_for is not none or mark.date_by_hand is not none { line.is_added_after = false }
  }
}

// Returns what the form holds when it's used for the same move as a drag.
fn form_for(series: Series, id: TaskId, parent: TaskId?) -> Draft {
  task = series.outline.get(id) else panic("the master has no task {id}")
  Draft { ..draft.of_task(series.outline, task), parent }
}

fn expected_lines(series: Series, event: Event, step: Edit) -> List<Line> {
  var lines = read(series, event)
  match step {
    :save(entry) if entry.only_for is none => put(edit lines, entry, :master)
    :save(entry) if entry.only_for == event.id => put(edit lines, entry, :own)
    :promote(entry) if entry.only_for == event.id => put(edit lines, entry, :master)
    :promote(entry) => put(edit lines, Draft { ..entry, id: none }, :master)
    :drag(id, parent, _) => put(edit lines, form_for(series, id, parent), :master)
    :remove(id) => remove(edit lines, id)
    :remove_from(from, id) if from == event.id => {
      remove(edit lines, id)
      set_mark(edit lines, id, Mark {})
    }
    :toggle(of, id) if of == event.id => {
      mark = line_of(lines, id).mark
      ticked_for: Int? = if mark.ticked_for is none {
        due(lines, event, line_of(lines, id))
      } else {
        none
      }

      set_mark(edit lines, id, Mark { ..mark, ticked_for })
    }
    :set_mark(of, id, mark) if of == event.id => set_mark(edit lines, id, mark)
    else => {}
  }

  lines
}

// A new master task replaces one-off tasks. Otherwise a name has to be free on each checklist.
fn is_name_taken(series: Series, entry: Draft) -> Bool {
  series.events.values().any(event => {
    if (entry.only_for else event.id) != event.id { return false }
    lines = read(series, event)
    path = path_in(lines, entry.parent, entry.title)
    is_new_in_master = entry.id is none and entry.only_for is none
    lines.any(line => {
      line.path == path
        and not line.is(entry.id)
        and (line.standing == :master or (line.standing == :own and not is_new_in_master))
    })
  })
}

fn expected_refusal(series: Series, step: Edit) -> Refusal? {
  entry = match step {
    :save(entry) | :promote(entry) => entry
    :drag(id, parent, _) => form_for(series, id, parent)
    else => return none
  }

  if is_name_taken(series, entry) { return :title_taken }
  is_under_master =
    entry.parent is none or series.outline.master_tasks().any(task => entry.parent == task.id)
  if step is :promote(_) and not is_under_master { :parent_not_in_master } else { none }
}

fn paths(lines: [Line]) -> List<List<Text>> { Set.of(lines.map(line => line.path)).keys().sorted() }

// Returns the namesakes at a path, with the one that goes on first. Between two of one standing,
// that's the one whose parent goes on.
fn meeting_at(lines: [Line], path: [Text]) -> List<Line> {
  parent = if path.size > 1 { meeting_at(lines, path[..path.size - 1])[0].ids.last() } else { none }
  lines
    .filter(line => line.path == path)
    .sorted_by(line => (Int(line.standing), not line.ids.any(id => parent == id)))
}

fn combined(lines: [Line]) -> List<Line> {
  paths(lines).map(path => {
    met = meeting_at(lines, path)
    marks = met.map(line => line.mark)
    notes = marks.map(it => it.note).filter(note => not note.is_empty())
    mark = Mark {
      ticked_for: marks.filter_map(it => it.ticked_for).first(),
      date_by_hand: marks.filter_map(it => it.date_by_hand).first(),
      is_skipped: marks.any(it => it.is_skipped),
      note: Set.of(notes).keys().join("\n"),
    }

    // A master task that has only just arrived has no id, and no event listed it before.
    known = met.filter(
      line => line.is_listed() and not (line.standing == :master and line.ids.is_empty())
    )
    Line {
      ..met[0],
      mark,
      is_added_after: not known.is_empty() and known.all(line => line.is_added_after),
    }
  })
}

// Where a master task has met the event's own, that stays on its day. Parents come first here.
fn with_own_deadlines(before: [Line], met: [Line], event: Event) -> List<Line> {
  var lines = combined(met)
  for at in 0..lines.size {
    line = copy lines[at]
    own = met.first_where(it => it.path == line.path and it.standing == :own) else continue
    is_fixed = line.mark.ticked_for is not none or line.mark.date_by_hand is not none
    if line.standing != :master or is_fixed { continue }
    day = due(before, event, line_of(before, own.ids[own.ids.size - 1]))
    if due(lines, event, line) != day { lines[at].mark.date_by_hand = day }
  }

  lines
}

// A new master task is added after a past event that didn't list it, if it's overdue at once.
fn excuse(edit lines: List<Line>, before: [Line], event: Event, entry: Draft) {
  path = path_in(before, entry.parent, entry.title)
  if event.day >= today or entry.only_for == event.id { return }
  if before.any(line => line.path == path and line.is_listed()) { return }
  if lines.any(line => line.mark.is_skipped and path.starts_with(line.path)) { return }
  at = lines.find_where(line => line.path == path) else panic("every event has a master task")
  lines[at].is_added_after = due(lines, event, lines[at]) < today
}

// It becomes ordinary once it's due today or later.
fn make_coming_tasks_ordinary(edit lines: List<Line>, event: Event) {
  for at in 0..lines.size {
    if due(lines, event, lines[at]) >= today { lines[at].is_added_after = false }
  }
}

// Returns each event and name for which an edit would bring two dates set by hand together.
fn clashes(series: Series, step: Edit) -> List<(EventId, Text)> {
  series.events.values().flat_map(event => {
    dated = expected_lines(series, event, step).filter(line => line.mark.date_by_hand is not none)
    dated
      .filter(a => dated.any(b => a.path == b.path and a.mark.date_by_hand != b.mark.date_by_hand))
      .map(line => (event.id, line.title.lower_ascii()))
  })
}

// Returns what a user sees of a checklist, who doesn't know the ids.
fn seen(lines: [Line]) -> List<Line> {
  lines
    .filter(line => line.is_listed())
    .map(line => Line { ..line, ids: [] })
    .sorted_by(line => line.path)
}

// Returns the form of a task that an edit adds to the master, or has join it.
fn arrival(step: Edit) -> Draft? {
  match step {
    :save(entry) if entry.id is none and entry.only_for is none => entry
    :promote(entry) => entry
    else => none
  }
}

fn only_event(step: Edit) -> EventId? {
  match step {
    :save(entry) => entry.only_for
    :remove_from(event, _) | :toggle(event, _) | :set_mark(event, _, _) => event
    :replace_event(event) => event
    else => none
  }
}

fn check_event(before: Series, after: Series, step: Edit, was: Event, now: Event) {
  (expected, found) = (expected_lines(before, was, step), read(after, now))

  // Each task is where it should be, and no mark has been lost or has gone to another name.
  var settled = with_own_deadlines(read(before, was), expected, was)
  if arrival(step) is some(entry) { excuse(edit settled, read(before, was), was, entry) }
  make_coming_tasks_ordinary(edit settled, was)
  expect seen(found) == seen(settled)
  for line in found {
    expect expected.any(it => {
      (it.path, it.title, it.lead) == (line.path, line.title, line.lead)
        and (it.standing == line.standing or line.standing == :kept)
    })
  }

  // A path has one task.
  expect paths(found).size == found.size

  // So each task counts from the one that the user takes for its parent.
  for row in after.rows(now) {
    expect row.due == due(found, now, line_of(found, row.task.id))
  }

  // What the master gains never leaves a past event late with a task that it didn't list.
  if arrival(step) is some(entry) and now.day < today {
    lines = read(before, was)
    path = path_in(lines, entry.parent, entry.title)
    for row in after.rows(now) {
      if line_of(found, row.task.id).path != path or not row.is_overdue(today) { continue }
      expect entry.only_for == now.id or lines.any(line => line.path == path and line.is_listed())
    }
  }

  if only_event(step) is some(id) and id != now.id { expect after.rows(now) == before.rows(was) }
}

fn check_drag(before: Series, after: Series, id: TaskId, parent: TaskId?, next: TaskId?) {
  masters = after.outline.master_tasks().map(task => task.id)
  siblings = masters.filter(other => after.outline.parent_of(other)?.id == parent)
  expect siblings.find(id) is some(at) and siblings.get(at + 1) == next

  if next is none and before.outline.parent_of(id)?.id != parent {
    expect after == edited(before, :save(form_for(before, id, parent)))
  }
}

fn check_refusal(series: Series, step: Edit, refusal: Refusal) {
  expected = expected_refusal(series, step)
  :dates_clash(event, title) = refusal else {
    expect expected is some(reason) and refusal == reason
    return
  }

  // A one-off task is saved before it joins the master, so that may be what's refused.
  if expected is some(:parent_not_in_master) and step is :promote(entry) {
    return check_refusal(series, :save(entry), refusal)
  }

  expect expected is none and clashes(series, step).has((event.id, title.lower_ascii()))
}

test "where names meet, every checklist ends up as a user would expect" (seed: u32) {
  set_time_limit(120s)
  var rng = random.new(seed), series = edits.empty_series()
  for _ in 0..120 {
    step = edits.random_edit(edit rng, series)
    after = edited(series, step) catch refusal {
      check_refusal(series, step, refusal)
      continue
    }

    expect expected_refusal(series, step) is none and clashes(series, step).is_empty()
    for id, now in after.events {
      if series.events.get(id) is some(was) { check_event(series, after, step, was, now) }
    }

    if step is :drag(id, parent, next) { check_drag(series, after, id, parent, next) }
    series = after
  }
}
