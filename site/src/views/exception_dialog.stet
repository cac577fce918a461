// Lets one event's task differ from the master.
import time
import ../rules/checklist { Row }
import ../rules/days
import ../rules/event { Event, Mark }
import ../rules/open_forms { Opened }
import ../rules/outline { EventId, Task }
import ../rules/series { Series }
import ../store
import ../words
import ./forms { FormDialog }
import ./task_dialog

var opened: Opened? = none

pub fn open(series: Series, event_id: EventId, task: Task) {
  event = series.events.get(event_id) else return
  @opened = Opened { series, event, task }
}

fn close() { @opened = none }

pub view ExceptionDialog() {
  if @opened is some(opened) {
    <ExceptionForm opened={opened} key={(opened.series.id, opened.event?.id, opened.task?.id)}/>
  }
}

fn event_and_row(opened: Opened) -> (Event, Row) {
  event = opened.event else panic("this form is opened on an event")
  row = opened.row_in(opened.series) catch _ { panic("this form is opened on a listed task") }
  (event, row)
}

view ExceptionForm(opened: Opened) {
  var last_seen = copy opened
  live (event, row) = event_and_row(@last_seen)
  var is_by_hand = @row.mark.date_by_hand is not none
  var date: time.Date? = days.to_date(@row.due)
  var is_skipped = @row.mark.is_skipped
  var note = @row.mark.note
  var problem = ""

  // Another tab's tick can hide the date and the skip after something has been entered in them.
  live has_only_note = @row.mark.is_ticked()

  // Another tab may remove the task, the event or the series. The form stays, so that nothing typed
  // is lost.
  task follow_the_task {
    restart on store.library
    @last_seen = @last_seen.as_in(store.latest(@last_seen.series))
  }

  // Returns the mark that the form shows, or none if it lacks a date.
  fn entered() -> Mark? {
    noted = Mark { ..opened.mark(), ticked_for: @row.mark.ticked_for, note: @note.trim() }
    if @has_only_note { return noted }
    date_by_hand = if @is_by_hand { some(try days.chosen(@date)) } else { none }
    Mark { ..noted, date_by_hand, is_skipped: @is_skipped }
  }

  fn save() {
    mark = entered()
    notice = mark.map(it => words.leaving_notice(@event, @row.task, it)) else ""
    @problem = store.attempt(opened, :save_mark(mark), notice: notice) else return close()
  }

  fn save_and_retime() {
    save()
    if @opened is none { task_dialog.open(store.latest(opened.series), @row.task.id) }
  }

  fn remove() {
    notice = "Removed “{@row.task.title}”."
    @problem = store.attempt(opened, :remove_from_checklist, notice: notice) else return close()
  }

  <FormDialog
    title={@row.task.title}
    subtitle="For {words.event_name(@event)} only"
    series={@last_seen.series}
    problem={@problem}
    on.submit={save()}
    on.close={close()}
  >
    view extras() {
      if @row.task.scope != :master {
        <button type="button" class="ghost danger" on.click={remove()}>"Remove"</button>
      }
      if @row.task.scope == :one_off(@event.id) {
        <button type="button" class="ghost" on.click={save_and_retime()}>"Name and timing…"</button>
      }
    }
    if @has_only_note {
      <p>"This is done, so it stays on {words.short_date(@row.due)}. Untick it to change that."</p>
    } else {
      <Deadline
        series={@last_seen.series}
        row={@row}
        is_by_hand={edit @is_by_hand}
        date={edit @date}
      />
      <label>
        <input type="checkbox" checked={edit @is_skipped}/>
        "Not needed this time"
      </label>
    }
    <label>"Note" <textarea value={edit @note}></textarea></label>
  </FormDialog>
}

view Deadline(series: Series, row: Row, edit is_by_hand: Bool, edit date: time.Date?) {
  live calculated = store.library.closed.last_open_day(row.landing())

  <fieldset>
    <legend>"Deadline"</legend>
    <label>
      <input
        type="radio"
        name="deadline"
        checked={not @is_by_hand}
        on.change={@is_by_hand = false}
      />
      "Calculated: {words.short_date(@calculated)}"
    </label>
    <small class="muted">{words.timing(series.outline, row.task)}</small>
    <div class="row">
      <label>
        <input type="radio" name="deadline" checked={@is_by_hand} on.change={@is_by_hand = true}/>
        "Set by hand"
      </label>
      <input type="date" aria-label="Date" value={edit @date} on.input={@is_by_hand = true}/>
    </div>
    <small class="muted">"It never moves, and its subtasks count from it."</small>
  </fieldset>
}
