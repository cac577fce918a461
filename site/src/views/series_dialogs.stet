// Renames, starts or deletes a series.
import router
import unicode
import ../device
import ../rules/library { Library }
import ../rules/open_forms { Opened }
import ../rules/refusal { Refusal }
import ../rules/series { SeriesId }
import ../store
import ./downloads
import ./forms { FormDialog }

pub type Job = rename | start | replace_example | delete

var opened: Opened? = none
var job = Job.rename

pub fn open(job: Job) {
  @opened = Opened { series: store.series }
  @job = job
}

fn close() { @opened = none }

pub view SeriesDialog() {
  if @opened is some(opened) {
    match @job {
      :rename => <Rename opened={opened}/>
      :start => <Start opened={opened}/>
      :replace_example => <ReplaceExample opened={opened}/>
      :delete => <Delete opened={opened}/>
    }
  }
}

const default_name = "My events"

fn name_from(typed: Str) -> Text {
  name = unicode.trim(typed)
  if name.is_empty() { default_name } else { name }
}

view Rename(opened: Opened) {
  var typed = opened.series.name
  var problem = ""

  fn save() {
    @problem = store.attempt(opened, :rename_series(name_from(@typed))) else return close()
  }

  <FormDialog
    title="Rename the series"
    series={opened.series}
    problem={@problem}
    on.submit={save()}
    on.close={close()}
  >
    <label>"Name" <input autofocus autocomplete="off" value={edit @typed}/></label>
  </FormDialog>
}

// Starts a series by `make_change`, which is given its id and name, and goes to the screen that it
// needs next. Returns why that was refused, if it was.
fn attempt_start(
  typed: Str,
  has_master: Bool,
  make_change: pure fn(edit Library, SeriesId, Str) fails Refusal,
) -> Text? {
  (id, name) = (device.new_id(), name_from(typed))
  problem =
    store.attempt_in_library(it => make_change(edit it, id, name), notice: "Started “{name}”.")
  if problem is none {
    router.push(if has_master { "?show=dates" } else { "?show=master" })
    store.open(id)
  }

  problem
}

view NewName(edit typed: Text) {
  <label>
    "Name" <input autofocus autocomplete="off" placeholder={default_name} value={edit @typed}/>
  </label>
}

view Start(opened: Opened) {
  var typed = ""
  var copies_master = false
  var problem = ""

  fn start() {
    source: SeriesId? = if @copies_master { opened.series.id } else { none }
    @problem = attempt_start(
      @typed,
      @copies_master,
      (it, id, name) => it.start(id, name, copies: source),
    ) else return close()
  }

  <FormDialog
    title="Start a new series"
    subtitle="It gets its own master and events, beside those that you have"
    submit="Start"
    problem={@problem}
    on.submit={start()}
    on.close={close()}
  >
    <NewName typed={edit @typed}/>
    <label>
      <input type="checkbox" checked={edit @copies_master}/>
      "Copy the master of “{opened.series.name}”"
    </label>
  </FormDialog>
}

fn attempt_replace(opened: Opened, typed: Str, keeps_plan: Bool) -> Text? {
  attempt_start(
    typed,
    keeps_plan,
    (it, id, name) => opened.replace_example(edit it, id, name, keeps_plan),
  )
}

view ReplaceExample(opened: Opened) {
  var typed = ""
  var keeps_plan = false
  var problem = ""

  fn start() {
    @problem = attempt_replace(opened, @typed, @keeps_plan) else return close()
  }

  <FormDialog
    title="Start a new series"
    subtitle="It replaces “{opened.series.name}”, with all its events and ticks"
    submit="Start"
    problem={@problem}
    on.submit={start()}
    on.close={close()}
  >
    view extras() {
      <button type="button" class="ghost" on.click={downloads.backup()}>"Back it up first"</button>
    }
    <NewName typed={edit @typed}/>
    <label>
      <input type="checkbox" checked={edit @keeps_plan}/>
      "Keep the master outline and the closed days"
    </label>
  </FormDialog>
}

fn attempt_delete(opened: Opened) -> Text? {
  notice = "Deleted “{opened.series.name}”."
  store.attempt_in_library(it => opened.delete_series(edit it), notice: notice)
}

view Delete(opened: Opened) {
  var problem = ""

  fn delete() {
    @problem = attempt_delete(opened) else {
      store.open(store.series.id)
      return close()
    }
  }

  <FormDialog
    title="Delete “{opened.series.name}”?"
    subtitle="It has {opened.series.events.size.with_noun("event", "events")}"
    submit="Delete"
    is_destructive
    problem={@problem}
    on.submit={delete()}
    on.close={close()}
  >
    <p>"Its master and all its checklists go with it. The other series stay as they are."</p>
  </FormDialog>
}
