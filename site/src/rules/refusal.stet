import ./event { Event }

// Why a change wasn't made. The first four arise when the library has changed since a form opened,
// or since a screen was drawn. Another tab can do that, and so can "Undo that" in this one.
pub type Refusal =
  | no_such_series
  | no_such_task
  | no_such_event
  | changed_elsewhere
  | no_title
  | bad_timing
  | bad_date
  | title_taken
  | inside_itself
  | parent_not_in_master
  | day_taken
  | name_taken(name: Text)
  | only_series
  | no_day_left_open
  | whole_year_closed
  | dates_clash(event: Event, title: Text)
  | deadline_out_of_range(event: Event, title: Text)
