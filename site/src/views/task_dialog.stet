// Adds or changes a task, in the master or for one event, and shows what that will do to each
// event.
import ../rules/checklist { Row }
import ../rules/days { Day }
import ../rules/draft { Draft, Side }
import ../rules/event { Event }
import ../rules/open_forms { Opened, TaskFields }
import ../rules/origins { HasOrigin }
import ../rules/outline { EventId, Outline, Task, TaskId }
import ../rules/series { Series }
import ../store
import ../words
import ./forms { FormDialog }
import ./tints

const max_previews = 4

var opened: Opened? = none
var fields = fields_of(Draft {}, Outline())

fn fields_of(entry: Draft, outline: Outline) -> TaskFields {
  parent = if entry.parent is some(id) { outline.get(id) } else { none }
  TaskFields { title: entry.title, days: entry.days, side: entry.side, parent }
}

fn open_on(about: Opened, start: Draft) {
  @opened = about
  @fields = fields_of(start, about.series.outline)
}

pub fn open_new(parent: TaskId?) { open_on(Opened { series: store.series }, Draft { parent }) }

pub fn open_one_off(event: Event) { open_on(Opened { series: store.series, event }, Draft {}) }

pub fn open(series: Series, id: TaskId) {
  task = series.outline.get(id) else return
  start = draft.of_task(series.outline, task)
  event = if start.only_for is some(own) { series.events.get(own) } else { none }
  open_on(Opened { series, event, task }, start)
}

fn close() { @opened = none }

pub view TaskDialog() {
  if @opened is some(opened) { <TaskForm opened={opened} key={opened.series.id}/> }
}

view TaskForm(opened: Opened) {
  live series = store.latest(opened.series)
  live is_current = opened.is_current(@series, @fields.parent)
  var last_seen = copy opened
  var problem = ""

  task follow_the_event {
    restart on @series.events
    @last_seen = @last_seen.as_in(@series)
  }

  fn save() -> Bool {
    @problem = store.attempt(opened, :save_task(@fields)) else ""
    @problem.is_empty()
  }

  fn add_another() {
    if save() { @fields.title = "" }
    Window.focus("task-title")
  }

  fn add_to_master() {
    @problem = store.attempt(opened, :add_to_master(@fields)) else return close()
  }

  fn remove(title: Str) {
    notice = "Removed “{title}” and any subtasks, except where they're ticked or changed."
    @problem =
      store.attempt(opened, :remove_from_master(@fields.parent), notice: notice) else return close()
  }

  <FormDialog
    title={if opened.task is none { "New task" } else { "Change task" }}
    subtitle={
      if @last_seen.event is some(event) {
        "For {words.event_name(event)} only"
      } else {
        "In the master, for every event"
      }
    }
    series={@series}
    problem={@problem}
    on.submit={if save() { close() }}
    on.close={close()}
  >
    view extras() {
      if opened.task is not none and opened.event is not none {
        <button type="button" class="ghost" on.click={add_to_master()}>"Add to the master"</button>
      } else if opened.task is some(task) {
        <button type="button" class="ghost danger" on.click={remove(task.title)}>"Remove"</button>
      } else {
        <button type="button" class="ghost" on.click={add_another()}>"Save and add another"</button>
      }
    }
    <label>
      "Task" <input id="task-title" autofocus autocomplete="off" value={edit @fields.title}/>
    </label>
    <Timing days={edit @fields.days} side={edit @fields.side}>
      <Parent
        chosen={@fields.parent}
        choices={possible_parents(opened, @series.outline)}
        is_fixed={opened.has_fixed_parent()}
        on.choose={@fields.parent = value}
      />
    </Timing>
    if @is_current {
      <Preview series={@series} entry={opened.draft(@fields)}/>
    }
  </FormDialog>
}

// A one-off task's own parent is listed even if it has left the master.
fn possible_parents(opened: Opened, outline: Outline) -> List<Task> {
  event = opened.event else return outline.possible_parents(opened.task?.id)
  parent = if opened.task is some(own) { opened.series.outline.parent_of(own.id) } else { none }
  outline.tasks.filter(task => checklist.asks_for(task, event) or parent?.id == task.id)
}

view Timing(edit days: Int?, edit side: Side, children: view()) {
  <fieldset>
    <legend>"Due"</legend>
    <div class="timing">
      <input type="number" inputmode="numeric" aria-label="Days" value={edit @days}/>
      <select aria-label="Before or after" value={edit @side}>
        for choice in Side.all { <option value={choice.name}>"days {choice.name}"</option> }
      </select>
      children()
    </div>
  </fieldset>
}

// A parent that has gone stays chosen, under a value that no task's id can be.
view Parent(chosen: Task?, choices: [Task], is_fixed: Bool, on.choose: Task?) {
  live lost: Task? = if chosen is some(task) and not choices.any(it => it.is_same_as(task)) {
    task
  } else {
    none
  }

  live selected: Text = if @lost is not none {
    "lost"
  } else {
    chosen.map(task => "{task.id}") else ""
  }

  <select
    aria-label="Hangs from"
    disabled={is_fixed}
    value={@selected}
    on.change={on.choose(choices.first_where(task => "{task.id}" == value))}
  >
    if @lost is some(task) {
      <option value="lost" disabled>"{task.title} (unavailable)"</option>
    }
    <option value="">"the event"</option>
    for task in choices {
      <option value="{task.id}">"{"\u{2003}".repeat(task.depth)}{task.title}"</option>
    }
  </select>
}

// Returns the series as it would be after saving, and the task's id in it.
fn try_out(entry: Draft, series: Series, today: Day) -> (Series, TaskId)? {
  var changed = copy series
  title: Text = if entry.title.is_blank() { "…" } else { entry.title }
  id = Draft { ..entry, title }.save(edit changed, today) catch _ { return none }
  (changed, id)
}

view Preview(series: Series, entry: Draft) {
  live coming = series.events_by_date().filter(event => {
    if entry.only_for is some(id) { event.id == id } else { event.day >= store.today }
  })

  live outcome = try_out(entry, series, store.today)

  if @outcome is some((changed, id)) and not @coming.is_empty() {
    <ul class="preview" aria-label="In the coming events">
      for event in @coming[..min(@coming.size, max_previews)] {
        row = changed.row(event.id, id) catch _ { continue }
        <Effect series={series} event={event} row={row}/>
      }
    </ul>
  }
}

view Effect(series: Series, event: Event, row: Row) {
  live was = series.rows(event).first_where(other => other.task.id == row.task.id)?.due

  <li class="tint-{tints.of(event.id)}">
    <b>{words.event_name(event)}</b>
    <span>
      if row.mark.is_ticked() {
        "Done, so it stays on "
      } else if not row.is_calculated() {
        "Set by hand, so it stays on "
      } else if @was is some(day) and day != row.due {
        <del>{words.short_date(day)}</del>
        " → "
      }
      <strong>{words.short_date(row.due)}</strong>
    </span>
  </li>
}
