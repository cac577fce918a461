// Adds or changes a task, in the master or for one event, and shows what that will do to each
// event.
import ../rules/checklist { Row }
import ../rules/days { Day }
import ../rules/draft { Draft, Side }
import ../rules/event { Event }
import ../rules/open_forms
import ../rules/outline { EventId, Outline, Task, TaskId }
import ../rules/refusal { Refusal }
import ../rules/series { Series }
import ../store
import ../words
import ./forms { FormDialog }

const max_previews = 4

var opened: (Series, Draft)? = none

pub fn open_new(parent: TaskId?) { @opened = (store.series, Draft { parent }) }

pub fn open_one_off(event_id: EventId) { @opened = (store.series, Draft { only_for: event_id }) }

pub fn open(series: Series, id: TaskId) {
  task = series.outline.get(id) else return
  @opened = (series, draft.of_task(series.outline, task))
}

fn close() { @opened = none }

pub view TaskDialog() {
  if @opened is some((series, start)) {
    <TaskForm first={series} series={store.latest(series)} start={start} key={series.id}/>
  }
}

// `first` is the series as it was when the form opened.
view TaskForm(first: Series, series: Series, start: Draft) {
  var entry = copy start
  var problem = ""

  // These are kept whole, since another tab may take them away, and give their ids to others.
  var own_event = event_of(start, first)
  var parent: Task? = first.outline.get(try start.parent)

  live can_save = is_current(series, first, start, @parent)

  task follow_the_event {
    restart on series.events
    @own_event = open_forms.find_event(series, @own_event else return) catch _ { return }
  }

  fn hang_from(task: Task?) {
    @parent = task
    @entry.parent = task?.id
  }

  // Makes a change, if the task, its event and its parent are still as the form shows them.
  fn attempt(make_change: pure fn(edit Series) fails Refusal, notice: Str = "") -> Text? {
    (was, shown, chosen) = (copy first, copy start, copy @parent)
    store.attempt(series.id, it => {
      open_forms.check_draft(it, was, shown, chosen)
      make_change(edit it)
    }, notice: notice)
  }

  fn save() -> Bool {
    (entered, today) = (copy @entry, store.today)
    @problem = attempt(it => _ = entered.save(edit it, today)) else ""
    @problem.is_empty()
  }

  fn add_another() {
    if save() { @entry.title = "" }
    Window.focus("task-title")
  }

  fn promote() {
    (entered, today) = (copy @entry, store.today)
    @problem = attempt(it => _ = entered.promote(edit it, today)) else return close()
  }

  fn remove(id: TaskId) {
    notice = "Removed “{start.title}” and any subtasks, except where they're ticked or changed."
    was = copy first
    @problem = attempt(it => open_forms.remove_from_master(edit it, was, id), notice: notice)
      else return close()
  }

  <FormDialog
    title={if start.id is none { "New task" } else { "Change task" }}
    subtitle={
      if @own_event is some(event) {
        "For {words.event_name(event)} only"
      } else {
        "In the master, for every event"
      }
    }
    series={series}
    problem={@problem}
    on.submit={if save() { close() }}
    on.close={close()}
  >
    view extras() {
      if start.id is not none and start.only_for is not none {
        <button type="button" class="ghost" on.click={promote()}>"Add to the master"</button>
      } else if start.id is some(id) {
        <button type="button" class="ghost danger" on.click={remove(id)}>"Remove"</button>
      } else {
        <button type="button" class="ghost" on.click={add_another()}>"Save and add another"</button>
      }
    }
    <label>
      "Task" <input id="task-title" autofocus autocomplete="off" value={edit @entry.title}/>
    </label>
    <Timing entry={edit @entry}>
      <Parent
        chosen={@parent}
        choices={possible_parents(series.outline, start, @own_event)}
        is_fixed={start.has_fixed_parent()}
        on.choose={hang_from(value)}
      />
    </Timing>
    if @can_save { <Preview series={series} entry={@entry}/> }
  </FormDialog>
}

fn is_current(series: Series, first: Series, start: Draft, parent: Task?) -> Bool {
  open_forms.check_draft(series, first, start, parent) catch _ { return false }
  true
}

fn event_of(entry: Draft, series: Series) -> Event? { series.events.get(try entry.only_for) }

fn possible_parents(outline: Outline, entry: Draft, own_event: Event?) -> List<Task> {
  event = own_event else return outline.possible_parents(entry.id)
  outline.tasks.filter(task => checklist.asks_for(task, event) or entry.parent == task.id)
}

view Timing(edit entry: Draft, children: view()) {
  <fieldset>
    <legend>"Due"</legend>
    <div class="timing">
      <input type="number" inputmode="numeric" aria-label="Days" value={edit @entry.days}/>
      <select aria-label="Before or after" value={edit @entry.side}>
        for side in Side.all { <option value={side.name}>"days {side.name}"</option> }
      </select>
      children()
    </div>
  </fieldset>
}

// A parent that has gone stays chosen, under a value that no task's id can be.
view Parent(chosen: Task?, choices: [Task], is_fixed: Bool, on.choose: Task?) {
  live lost: Task? = if chosen is some(task) and not choices.any(it => it.is_same_as(task)) {
    task
  } else {
    none
  }

  live selected: Text = if @lost is not none {
    "lost"
  } else {
    chosen.map(task => "{task.id}") else ""
  }

  <select
    aria-label="Hangs from"
    disabled={is_fixed}
    value={@selected}
    on.change={on.choose(choices.first_where(task => "{task.id}" == value))}
  >
    if @lost is some(task) {
      <option value="lost" disabled>"{task.title} (unavailable)"</option>
    }
    <option value="">"the event"</option>
    for task in choices {
      <option value="{task.id}">"{"\u{2003}".repeat(task.depth)}{task.title}"</option>
    }
  </select>
}

// Returns the series as it would be after saving, and the task's id in it.
fn try_out(entry: Draft, series: Series, today: Day) -> (Series, TaskId)? {
  var changed = copy series
  title: Text = if entry.title.is_blank() { "…" } else { entry.title }
  id = Draft { ..entry, title }.save(edit changed, today) catch _ { return none }
  (changed, id)
}

view Preview(series: Series, entry: Draft) {
  live coming = series.events_by_date().filter(event => {
    if entry.only_for is some(id) { event.id == id } else { event.day >= store.today }
  })

  live outcome = try_out(entry, series, store.today)

  if @outcome is some((changed, id)) and not @coming.is_empty() {
    <ul class="preview" aria-label="In the coming events">
      for event in @coming[..min(@coming.size, max_previews)] {
        row = changed.row(event.id, id) catch _ { continue }
        <Effect series={series} event={event} row={row}/>
      }
    </ul>
  }
}

view Effect(series: Series, event: Event, row: Row) {
  live was = series.rows(event).first_where(other => other.task.id == row.task.id)?.due

  <li class="tint-{event.id % 6}">
    <b>{words.event_name(event)}</b>
    <span>
      if row.mark.is_ticked() {
        "Done, so it stays on "
      } else if not row.is_calculated() {
        "Set by hand, so it stays on "
      } else if @was is some(day) and day != row.due {
        <del>{words.short_date(day)}</del>
        " → "
      }
      <strong>{words.short_date(row.due)}</strong>
    </span>
  </li>
}
