// A task as it stands in a form, and what saving it would do.
import unicode
import ./outline { Lead, Outline, TaskId }
import ./refusal { Refusal }
import ./series { Series }

pub type Side = before | after

// `id` is none for a task that's new.
pub data Draft {
  id: TaskId? = none,
  parent: TaskId? = none,
  title: Text = "",
  days: Int? = 7,
  side: Side = :before,
}

pub fn of_task(outline: Outline, task: outline.Task) -> Draft {
  side: Side = if task.lead < 0 { :after } else { :before }
  parent = outline.parent_of(task.id)?.id
  Draft { id: task.id, parent, title: task.title, days: task.lead.abs(), side }
}

fn Draft.lead(self) -> Lead fails Refusal {
  count = @days else fail Refusal.bad_timing
  if not 0 <= count <= outline.max_lead { fail Refusal.bad_timing }
  if @side == :before { count } else { -count }
}

// Returns the task's id.
pub fn Draft.save(self, edit series: Series) -> TaskId fails Refusal {
  (title, lead) = (unicode.trim(@title), @lead())
  if title.is_empty() { fail Refusal.no_title }
  id = @id else return series.change_master(:add(@parent, title, lead))
  _ = series.change_master(:revise(id, title, lead))
  if series.outline.parent_of(id)?.id == @parent { return id }
  series.change_master(:move(id, @parent, none))
}
