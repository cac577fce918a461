// Random edits of the kinds that the page offers, for the tests that run many. There are only two
// names, so tasks keep meeting their namesakes.
import random { Rng }
import ./checklist
import ./draft { Draft }
import ./event { Event, Mark }
import ./helpers { today }
import ./library { Library }
import ./outline { EventId, Task, TaskId }
import ./series { Series }

const titles: List<Text> = ["Art", "ART", "Ink"]

pub type Edit =
  | save(Draft)
  | promote(Draft)
  | drag(id: TaskId, parent: TaskId?, before: TaskId?)
  | remove(id: TaskId)
  | remove_from(event: EventId, id: TaskId)
  | toggle(event: EventId, id: TaskId)
  | set_mark(event: EventId, id: TaskId, mark: Mark)
  | replace_event(event: EventId)

// It has no tasks, and is closed on Sundays. One event is over, one is today and one is to come.
pub fn empty_series() -> Series {
  var series = Series("Random")
  series.closed.close_weekday(7)
  for offset in [-2, 0, 40] { _ = series.add_event(today + offset, "") }
  series
}

// Makes the calls that the page does. An edit that's refused changes nothing.
pub fn edited(series: Series, step: Edit, origin: Str = "") -> Series {
  var library = Library(series)
  library.change(copy library.first().id, today, origin, it => make(edit it, step))
  var changed = copy library.first()
  changed.id = series.id
  changed
}

pub fn make(edit it: Series, step: Edit) {
  match step {
    :save(entry) => _ = entry.save(edit it, today)
    :promote(entry) => _ = entry.promote(edit it, today)
    :drag(id, parent, before) => _ = it.change_master(:move(id, parent, before))
    :remove(id) => _ = it.change_master(:remove(id))
    :remove_from(event, id) => it.take_off_checklist(event, id)
    :toggle(event, id) => {
      if it.row(event, id).mark.is_ticked() { it.untick(event, id) } else { it.tick(event, id) }
    }
    :set_mark(event, id, mark) => it.set_mark(event, id, mark)
    :replace_event(event) => {
      day = it.events.get(event)?.day else panic("the event was just listed")
      it.remove_event(event)
      _ = it.add_event(day, "")
    }
  }
}

pub fn random_edit(edit rng: Rng, series: Series) -> Edit {
  loop {
    event = series.events_by_date()[rng.below(series.events.size)]
    step = if rng.below(5) < 2 {
      master_edit(edit rng, series)
    } else {
      event_edit(edit rng, series, event)
    }

    if step is some(found) { return found }
  }
}

fn master_edit(edit rng: Rng, series: Series) -> Edit? {
  outline = series.outline
  kind = rng.below(8)
  if kind < 3 {
    return :save(filled(edit rng, Draft { parent: pick_or_none(edit rng, outline.master_tasks()) }))
  }

  task = try rng.choice(outline.master_tasks())
  parent = pick_or_none(edit rng, outline.possible_parents(task.id))
  siblings = outline.master_tasks().filter(other => {
    other.id != task.id and outline.parent_of(other.id)?.id == parent
  })

  match kind {
    3 => :save(filled(edit rng, Draft { id: task.id, parent }))
    4 | 5 => :drag(task.id, parent, pick_or_none(edit rng, siblings))
    else => :remove(task.id)
  }
}

fn event_edit(edit rng: Rng, series: Series, event: Event) -> Edit? {
  rows = series.rows(event)
  tasks = rows.map(row => row.task)
  kind = rng.below(40)
  if kind < 2 { return :replace_event(event.id) }
  if kind < 12 {
    parent = pick_or_none(edit rng, tasks.filter(task => checklist.asks_for(task, event)))
    return :save(filled(edit rng, Draft { only_for: event.id, parent }))
  }

  if kind < 18 {
    own = try rng.choice(tasks.filter(task => task.scope == :one_off(event.id)))
    entry = filled(edit rng, draft.of_task(series.outline, own))
    return if kind < 15 { :save(entry) } else { :promote(entry) }
  }

  if kind < 21 {
    return :remove_from(event.id, (try rng.choice(tasks.filter(it => it.scope != :master))).id)
  }

  row = try rng.choice(rows)
  if kind < 30 and row.status() != :skipped { return :toggle(event.id, row.task.id) }
  :set_mark(event.id, row.task.id, changed_mark(edit rng, row.mark))
}

fn changed_mark(edit rng: Rng, mark: Mark) -> Mark {
  if mark.is_ticked() or rng.below(2) == 0 { return Mark { ..mark, note: "Note {rng.below(99)}" } }
  match rng.below(4) {
    0 => Mark {}
    1 => Mark { ..mark, is_skipped: not mark.is_skipped }
    else => Mark { ..mark, date_by_hand: today + rng.below(45) }
  }
}

fn filled(edit rng: Rng, entry: Draft) -> Draft {
  side: draft.Side = if rng.below(5) == 0 { :after } else { :before }
  Draft { ..entry, title: titles[rng.below(titles.size)], days: 2 * rng.below(3), side }
}

fn pick_or_none(edit rng: Rng, tasks: [Task]) -> TaskId? {
  tasks.get(rng.below(tasks.size + 1))?.id
}
