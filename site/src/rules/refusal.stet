// Why a change wasn't made. The first three only arise when another tab has got there first.
pub table Refusal      | message: Str {
  no_such_task         | "That task is no longer there."
  no_such_event        | "That event is no longer there."
  changed_elsewhere    | "This has been changed in another tab. Open it again to see how it stands."
  no_title             | "Give the task a name."
  bad_timing           | "Enter a whole number of days, from 0 to 365."
  title_taken          | "There's already a task with that name in the same place."
  inside_itself        | "A task can't hang from one of its own subtasks."
  parent_not_in_master | "The task that it hangs from has to be in the master first."
  day_taken            | "There's already an event on that date."
  no_day_left_open     | "At least one day of the week has to stay open."
}
