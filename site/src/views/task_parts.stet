// The parts of a task's row that the week and the checklists share.
import icons { Icon }
import ../rules/checklist { Row }
import ../rules/event { Event, Mark }
import ../rules/open_forms { Opened }
import ../rules/outline { EventId }
import ../rules/series { Series }
import ../store
import ../words
import ./exception_dialog

// `ticked_notice` is for a row that will leave the screen when it's ticked.
pub view Tick(series: Series, event: Event, row: Row, label: Str, ticked_notice: Str = "") {
  fn set_ticked(is_ticked: Bool) {
    opened = Opened { series, event, task: row.task }
    notice: Text = if is_ticked {
      ticked_notice
    } else {
      words.leaving_notice(event, row.task, Mark { ..row.mark, ticked_for: none })
    }

    store.change(opened, if is_ticked { :tick } else { :untick }, notice: notice)
  }

  <input
    type="checkbox"
    aria-label={label}
    checked={row.status() == :done}
    disabled={row.status() == :skipped}
    on.change={set_ticked(checked)}
  />
}

// The button's hit area covers its whole row.
pub view Title(series: Series, event_id: EventId, row: Row, label: Str) {
  <button
    class="plain title"
    aria-label="Change {label}"
    on.click={exception_dialog.open(series, event_id, row.task)}
  >
    {row.task.title}
  </button>
}

// A deadline, as the stamp in a library book.
pub view Stamp(row: Row) {
  <span class="stamp {row.status().name}" class.overdue={row.is_overdue(store.today)}>
    if row.mark.date_by_hand is not none { <Icon name={icons.pin}/> }
    {words.short_date(row.due)}
  </span>
}

// Says what's unusual about a task's date.
pub view Remarks(series: Series, event_id: EventId, row: Row) {
  live is_open = row.status() == :open
  live is_by_hand = row.mark.date_by_hand is not none

  if row.is_overdue(store.today) {
    <span class="remark late">"{words.day_count(store.today - row.due)} late"</span>
  }
  if row.status() == :skipped {
    <span class="remark">
      if row.mark.is_skipped { "Not needed" } else { "Part of a task that isn't needed" }
    </span>
  }
  if row.is_added_after { <span class="remark">"Added after this event"</span> }
  if @is_open and words.move_reason(row, store.library.closed) is some(reason) {
    <span class="remark moved"><Icon name={icons.corner_up_left}/>{reason}</span>
  }
  if @is_by_hand { <span class="remark by-hand">"Date set by hand"</span> }
  if @is_open and @is_by_hand and store.library.closed.is_closed(row.due) {
    <span class="remark moved">"That's a closed day"</span>
  }
  if @is_open and row.task.lead >= 0 and row.due > row.anchor {
    <span class="remark late">"Due after {words.parent_name(series.outline, row.task.id)}"</span>
  }
  if row.task.scope == :one_off(event_id) {
    <span class="remark by-hand">"This event only"</span>
  } else if row.task.scope != :master {
    <span class="remark by-hand">"No longer in the master"</span>
  }
  if not row.mark.note.is_empty() {
    <span class="remark note"><Icon name={icons.sticky_note}/>{row.mark.note}</span>
  }
}
