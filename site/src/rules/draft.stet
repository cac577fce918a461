// A task as it stands in a form, and what saving it would do.
import unicode
import ./days { Day }
import ./namesakes { marks_follow_tasks }
import ./other_events { spares_others }
import ./outline { EventId, Lead, Outline, TaskId }
import ./own_deadlines { adds_only_dates }
import ./refusal { Refusal }
import ./series {
  Series, adds_no_mark, adds_only_own_deadlines, loses_no_mark, own_marks_stay_respected,
  respects_marks, respects_own_marks,
}

pub type Side = before | after

// `id` is none for a task that's new, and `only_for` is none for one that's in the master.
pub data Draft {
  id: TaskId? = none,
  only_for: EventId? = none,
  parent: TaskId? = none,
  title: Text = "",
  days: Int? = 7,
  side: Side = :before,
}

pub fn of_task(outline: Outline, task: outline.Task) -> Draft {
  side: Side = if task.lead < 0 { :after } else { :before }
  parent = outline.parent_of(task.id)?.id
  only_for: EventId? = if task.scope is :one_off(event) { event } else { none }
  Draft { id: task.id, only_for, parent, title: task.title, days: task.lead.abs(), side }
}

fn Draft.lead(self) -> Lead fails Refusal {
  count = @days else fail Refusal.bad_timing
  if not 0 <= count <= outline.max_lead { fail Refusal.bad_timing }
  if @side == :before { count } else { -count }
}

// Returns the task's id.
pub fn Draft.save(self, edit series: Series, today: Day) -> TaskId fails Refusal {
  claim loses_no_mark((old series).events, series.events)
  claim adds_only_own_deadlines(old series, series.events)
  claim if @only_for is not none { adds_no_mark((old series).events, series.events) }
  claim if succeeds and @only_for is none { respects_marks((old series).events, series) }
  claim if succeeds and @only_for is some(event) { spares_others(event, old series, series) }
  claim if succeeds and @only_for is some(event) {
    respects_own_marks(event, @id else result, result, old series, series)
      and series.is_own_or_removed(event, result)
  }

  (title, lead) = (unicode.trim(@title), @lead())
  if title.is_empty() { fail Refusal.no_title }
  if @only_for is some(event) {
    task = @id else return series.add_one_off(event, @parent, title, lead)
    return series.revise_one_off(event, task, title, lead)
  }

  id = @id else return series.change_master(:add(@parent, title, lead, today))
  series.change_master(:revise_and_move(id, title, lead, @parent))
}

// Saves a one-off task, and puts it in the master. Returns the task's id.
pub fn Draft.promote(self, edit series: Series, today: Day) -> TaskId fails Refusal {
  claim loses_no_mark((old series).events, series.events)
  claim every id, was in (old series).events {
    series.events.get(id) is some(now) and adds_only_dates(was, now)
  }

  claim if succeeds and @only_for is some(own) {
    every id, was in (old series).events {
      id == own
        or (series.events.get(id) is some(now) and marks_follow_tasks(series.outline, was, now))
    }
  }

  claim if succeeds and @only_for is some(own) {
    respects_own_marks(own, @id else result, result, old series, series)
  }

  id = @save(edit series, today)
  spec saved = series
  _ = series.change_master(:promote(id, today))
  proof {
    if @only_for is some(own) {
      own_marks_stay_respected(own, @id else id, id, old series, saved, series)
    }
  }

  id
}
