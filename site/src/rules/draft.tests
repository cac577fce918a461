// What happens where two tasks of one name meet, through the calls that the forms make.
import json
import ./event { Mark }
import ./helpers { day, today }
import ./days

const january = 0
const february = 1
const publicity = 0
const room = 1
const posters = 2

// No day is closed, and the events are on January 31 and February 28.
fn sample() -> Series {
  var series = Series("Evenings")
  _ = series.add_event(day("2027-01-31"), "")
  _ = series.add_event(day("2027-02-28"), "")
  _ = Draft { title: "Publicity", days: 10 }.save(edit series, today)
  _ = Draft { title: "Room", days: 1 }.save(edit series, today)
  _ = Draft { parent: publicity, title: "Posters", days: 3 }.save(edit series, today)
  series
}

fn form(series: Series, id: TaskId) -> Draft {
  of_task(series.outline, series.outline.get(id) else panic("no such task"))
}

// Draws a checklist on one line. Each task has a dash for each level, and its day of the month.
fn drawn(series: Series, id: EventId) -> Text {
  rows = series.rows(series.events.get(id) else panic("no such event"))
  parts = rows.map(row => {
    tick: Str = if row.mark.is_ticked() { "✓" } else { "" }
    "{"-".repeat(row.task.depth)}{row.task.title} {days.to_date(row.due).day}{tick}"
  })

  parts.join(", ")
}

test "a task that's moved beside a removed one of its name takes its tick, however it's moved" {
  var series = sample()
  series.tick(january, posters)
  _ = series.change_master(:remove(posters))
  other = Draft { parent: room, title: "Posters", days: 5 }.save(edit series, today)

  var dragged = copy series
  _ = dragged.change_master(:move(other, publicity, none))
  _ = Draft { ..form(series, other), parent: publicity }.save(edit series, today)
  expect dragged == series
  expect drawn(series, january) == "Publicity 21, -Posters 18✓, Room 30"
  expect drawn(series, february) == "Publicity 18, -Posters 13, Room 27"
}

test "an event that has ticked both a task and its replacement lists the replacement" {
  var series = sample()
  flyers = Draft { parent: publicity, title: "Flyers", days: 5 }.save(edit series, today)
  series.tick(january, posters)
  series.tick(january, flyers)
  _ = series.change_master(:remove(posters))
  _ = Draft { ..form(series, flyers), title: "Posters" }.save(edit series, today)
  expect drawn(series, january) == "Publicity 21, -Posters 16✓, Room 30"
}

test "a task that's renamed and moved at once meets only the names where it ends up" {
  var series = sample()
  _ = Draft { ..form(series, posters), title: "Room", parent: room }.save(edit series, today)
  _ = Draft { ..form(series, room), title: "Publicity", parent: publicity }.save(edit series, today)
  expect drawn(series, january) == "Publicity 21, -Publicity 20, --Room 17"

  series = sample()
  series.tick(january, room)
  _ = series.change_master(:remove(room))
  chairs = Draft { title: "Chairs", days: 2 }.save(edit series, today)
  expect Draft { ..form(series, chairs), title: "Posters", parent: publicity }.save(
    edit series,
    today,
  ) fails :title_taken
  _ = Draft { ..form(series, chairs), title: "Room", parent: publicity }.save(edit series, today)
  expect drawn(series, january) == "Publicity 21, -Posters 18, -Room 19, Room 30✓"
}

fn add_one_off(
  edit series: Series,
  event: EventId,
  parent: TaskId?,
  title: Str,
  days: Int,
) -> TaskId {
  Draft { only_for: event, parent, title, days }.save(edit series, today)
}

test "a replaced task's subtasks count from the task that replaced it" {
  var series = sample()
  banner = add_one_off(edit series, january, room, "Banner", 2)
  ink = add_one_off(edit series, january, banner, "Ink", 1)
  _ = add_one_off(edit series, january, ink, "Order", 4)
  series.set_mark(january, banner, Mark { date_by_hand: day("2027-01-12") })
  promoted = add_one_off(edit series, february, room, "Banner", 5)
  _ = form(series, promoted).promote(edit series, today)
  expect drawn(series, january)
    == "Publicity 21, -Posters 18, Room 30, -Banner 12, --Ink 11, ---Order 7"
  expect drawn(series, february) == "Publicity 18, -Posters 15, Room 27, -Banner 22"

  series.set_mark(january, promoted, Mark {})
  expect drawn(series, january).ends_with("-Banner 25, --Ink 24, ---Order 20")
}

test "when a branch replaces another, their subtasks of one name become one" {
  var series = sample()
  design = Draft { parent: posters, title: "Design", days: 2 }.save(edit series, today)
  sketch = Draft { parent: design, title: "Sketch", days: 1 }.save(edit series, today)
  series.tick(january, design)
  series.set_mark(february, sketch, Mark { note: "Ask Sam" })
  _ = add_one_off(edit series, february, posters, "Print", 9)
  _ = series.change_master(:remove(posters))

  other = Draft { parent: room, title: "Posters", days: 5 }.save(edit series, today)
  for title in ["Design", "Print"] {
    _ = Draft { parent: other, title, days: 4 }.save(edit series, today)
  }

  _ = series.change_master(:move(other, publicity, none))
  expect drawn(series, january) == "Publicity 21, -Posters 16, --Design 16✓, --Print 12, Room 30"
  expect drawn(series, february)
    == "Publicity 18, -Posters 13, --Design 9, ---Sketch 8, --Print 6, Room 27"
}

test "two kept subtasks of one name become one, under the task that replaces their parent" {
  var series = sample()
  other = Draft { parent: room, title: "Posters", days: 5 }.save(edit series, today)
  for parent in [posters, other] {
    design = Draft { parent, title: "Design", days: 2 }.save(edit series, today)
    series.set_mark(january, design, Mark { note: "Ask Sam" })
    _ = series.change_master(:remove(design))
  }

  _ = series.change_master(:remove(posters))
  _ = series.change_master(:move(other, publicity, none))
  expect drawn(series, january) == "Publicity 21, -Posters 16, --Design 14, Room 30"
}

test "of two kept subtasks the replacement's goes on, whatever was once removed beside it" {
  var series = sample()
  other = Draft { parent: room, title: "Posters", days: 5 }.save(edit series, today)
  series.take_off_checklist(february, add_one_off(edit series, february, other, "Design", 2))
  for (parent, days, note) in [(posters, 2, "Red"), (other, 4, "A3")] {
    design = Draft { parent, title: "Sketch", days }.save(edit series, today)
    _ = Draft { ..form(series, design), title: "Design" }.save(edit series, today)
    series.set_mark(january, design, Mark { note })
    _ = series.change_master(:remove(design))
  }

  _ = series.change_master(:remove(posters))
  _ = series.change_master(:move(other, publicity, none))
  expect drawn(series, january) == "Publicity 21, -Posters 16, --Design 12, Room 30"
  expect series.rows(series.events_by_date()[0])[2].mark.note == "A3\nRed"
}

test "a skip passes to the replacement, beside its tick" {
  var series = sample()
  series.tick(january, publicity)
  series.set_mark(january, room, Mark { is_skipped: true })
  _ = series.change_master(:remove(room))
  _ = Draft { ..form(series, publicity), title: "Room" }.save(edit series, today)
  expect series.row(january, publicity).mark
    == Mark { ticked_for: day("2027-01-21"), is_skipped: true }
}

test "a pair that an earlier version saved opens, and is combined when it's next saved or moved" {
  var series = sample()
  flyers = Draft { parent: publicity, title: "Flyers", days: 5 }.save(edit series, today)
  series.tick(january, posters)
  series.set_mark(january, flyers, Mark { note: "A3" })
  _ = series.change_master(:remove(posters))
  saved = json.encode(series).replace("Flyers", "Posters")
  series = json.try_decode<Series>(saved) else panic("it's a series")
  expect drawn(series, january) == "Publicity 21, -Posters 18✓, -Posters 16, Room 30"

  if each(true, false) {
    _ = form(series, flyers).save(edit series, today)
  } else {
    _ = series.change_master(:move(flyers, publicity, none))
  }

  expect drawn(series, january) == "Publicity 21, -Posters 18✓, Room 30"
  expect series.row(january, flyers).mark.note == "A3"
}

test "a subtask's deadline is only set by hand if keeping its parent's isn't enough" {
  var series = sample()
  banner = add_one_off(edit series, january, posters, "Banner", 5)
  for title in ["Ink", "Rope"] { _ = add_one_off(edit series, january, banner, title, 1) }
  _ = series.change_master(:remove(posters))

  other = Draft { parent: room, title: "Posters", days: 1 }.save(edit series, today)
  heir = Draft { parent: other, title: "Banner", days: 1 }.save(edit series, today)
  _ = Draft { parent: heir, title: "Ink", days: 1 }.save(edit series, today)
  _ = Draft { parent: heir, title: "Rope", days: 4 }.save(edit series, today)
  _ = series.change_master(:move(other, publicity, none))
  expect drawn(series, january)
    == "Publicity 21, -Posters 20, --Banner 13, ---Ink 12, ---Rope 12, Room 30"
  by_hand = series.rows(series.events_by_date()[0]).filter(row => not row.is_calculated())
  expect by_hand.map(row => row.task.title) == ["Banner", "Rope"]
}

test "a deadline outside the years that can be set by hand refuses a change that would move it" {
  (date, side) = each(("2000-01-05", Side.before), ("2199-12-27", Side.after))
  var series = sample()
  edge = series.add_event(day(date), "")
  _ = Draft { only_for: edge, title: "Banner", days: 5, side }.save(edit series, today)
  _ = Draft { only_for: edge, title: "Cake", days: 4, side }.save(edit series, today)

  var refused = copy series
  expect Draft { title: "Banner", days: 1 }.save(edit refused, today) fails :deadline_out_of_range(
    _,
    "Banner",
  )
  expect Draft { title: "Banner", days: 5, side }.save(edit series, today) succeeds
  expect Draft { title: "Cake", days: 1 }.save(edit series, today) succeeds
}

// Both events have kept Posters and its subtask, which the master no longer has.
fn kept_by_both() -> Series {
  var series = sample()
  design = Draft { parent: posters, title: "Design", days: 2 }.save(edit series, today)
  for event in [january, february] {
    for task in [posters, design] { series.set_mark(event, task, Mark { note: "Ask Sam" }) }
  }

  _ = series.change_master(:remove(posters))
  series
}

const january_as_kept = "Publicity 21, -Posters 18, --Design 16, Room 30"

test "a one-off task takes over a kept task of its name, for its own event alone" {
  var series = kept_by_both()
  own = if each(true, false) {
    add_one_off(edit series, february, publicity, "POSTERS", 8)
  } else {
    flyers = add_one_off(edit series, february, publicity, "Flyers", 8)
    Draft { ..form(series, flyers), title: "POSTERS" }.save(edit series, today)
  }

  expect drawn(series, february) == "Publicity 18, -POSTERS 10, --Design 8, Room 27"
  expect series.row(february, own).mark.note == "Ask Sam"
  expect drawn(series, january) == january_as_kept

  _ = Draft { ..form(series, own), title: "Signs", days: 1 }.save(edit series, today)
  expect drawn(series, february) == "Publicity 18, -Signs 17, --Design 15, Room 27"
  expect drawn(series, january) == january_as_kept

  series.take_off_checklist(february, own)
  expect drawn(series, february) == "Publicity 18, --Design 15, Room 27"
  expect drawn(series, january) == january_as_kept
}

// An earlier version of the page saved this when February added a task that January had kept.
test "changing a one-off task that another event shares leaves that event's as it was" {
  saved = json.encode(kept_by_both())
  removed = `"title":"Posters","lead":3,"depth":1,"scope":"removed"`
  shared = saved.replace(removed, removed.replace(`"removed"`, `{"one_off":1}`))
  var series = json.try_decode<Series>(shared) else panic("it's a series")
  expect form(series, posters).only_for == february

  _ = Draft { ..form(series, posters), title: "Signs", days: 1 }.save(edit series, today)
  expect drawn(series, february) == "Publicity 18, -Signs 17, --Design 15, Room 27"
  expect drawn(series, january) == january_as_kept
}

test "a one-off task's name is free again once its event has gone" {
  var series = sample()
  _ = add_one_off(edit series, february, none, "Banner", 1)
  var next = Series.new_like(series, "Next year", "next")
  series.remove_event(february)
  expect Draft { ..form(series, room), title: "Banner" }.save(edit series, today) succeeds
  expect Draft { ..form(next, room), title: "Banner" }.save(edit next, today) succeeds
}

// Another tab can remove a task while a form is open, or undo its joining the master.
test "a form that's out of date can't change a kept task, or build on another event's own" {
  var series = kept_by_both()
  expect Draft { id: posters, parent: publicity, title: "Signs" }.save(
    edit series,
    today,
  ) fails :no_such_task

  banner = add_one_off(edit series, january, none, "Banner", 1)
  expect Draft { id: banner, title: "Flag" }.save(edit series, today) fails :no_such_task
  expect Draft { id: banner, only_for: february, title: "Flag" }.save(
    edit series,
    today,
  ) fails :no_such_task
  expect series.change_master(:remove(banner)) fails :no_such_task
  expect Draft { parent: banner, title: "Ink" }.save(edit series, today) fails :parent_not_in_master
  expect series.change_master(:move(room, banner, none)) fails :parent_not_in_master
  expect add_one_off(edit series, february, banner, "Ink", 1) fails :parent_not_in_master
}
