// The master outline, which every event's checklist is stamped from.
import icons { Icon }
import extra/tree_view
import extra/tree_view/movable
import extra/viewers/trees
import ../rules/open_forms { Opened }
import ../rules/outline { Task, TaskId }
import ../rules/timeline { Line, Span, sample_day }
import ../store
import ../words
import ./series_name { SeriesName }
import ./task_dialog
import ./threads { Scale, Thread }

pub view MasterScreen() {
  <article class="sheet">
    <header>
      <hgroup>
        <SeriesName series={store.series}/>
        <h1>"Master outline"</h1>
        <p>"A change here flows into every event, around its ticks and its dates set by hand."</p>
      </hgroup>
      <button class="primary" on.click={task_dialog.open_new(none)}>
        <Icon name={icons.plus}/>"Add a task"
      </button>
    </header>
    if store.series.outline.master_tasks().is_empty() {
      <div class="empty">
        <h2>"What has to happen before each event?"</h2>
        <p>"Start with a big job, such as publicity. Then hang the smaller ones from it."</p>
      </div>
    } else {
      <OutlineTree/>
    }
  </article>
  if store.events.is_empty() and not store.series.outline.master_tasks().is_empty() {
    <p>"When it's ready, " <a href="?show=dates">"list the event dates and closed days"</a> "."</p>
  }
}

// The tree knows a task by its id as text.
fn task_id(item_id: Str) -> TaskId { item_id.to_int() else panic("the tree's ids are numbers") }

fn item_of(task: Task) -> trees.Item { trees.Item { id: "{task.id}", label: task.title } }

fn move_task(move: movable.Move) {
  opened = Opened { series: store.series, task: store.series.outline.get(task_id(move.id)) }
  (parent, before) = (move.parent.map(it => task_id(it)), move.before.map(it => task_id(it)))
  store.change(opened, :move_task(parent, before))
}

view OutlineTree() {
  live outline = store.series.outline
  live rows = timeline.master_rows(@outline)
  live lines = timeline.lines(@outline, @rows, sample_day)
  live span = timeline.span(@rows, sample_day)
  live content = trees.from_records(
    @outline.master_tasks(),
    item_of,
    task => @outline.parent_of(task.id).map(parent => "{parent.id}"),
  )
  live branches = @lines.filter(line => line.has_children).map(line => "{line.row.task.id}")

  // It remembers the branches that are closed, so that a task's first subtask is seen at once.
  var folded = List<Text>()
  live tree = tree_view.tree(
    @content,
    open: @branches.filter(id => not @folded.has(id)),
    selects_branches: true,
    on.open: @folded = @branches.filter(id => not value.has(id)),
    on.select: task_dialog.open(store.series, task_id(value)),
  )

  fn add_subtask(item_id: Str) {
    @folded.retain(id => id != item_id)
    task_dialog.open_new(task_id(item_id))
  }

  <div class="heads">
    <Scale span={@span} event_day={sample_day}>
      view label(day) { {week_label((day - sample_day) / 7)} }
    </Scale>
  </div>
  <movable.Movable
    class="outline"
    tree={@tree}
    label="Master outline"
    into_leaves
    on.move={move_task(value)}
  >
    view text(item) {
      if @lines.first_where(line => line.row.task.id == task_id(item.id)) is some(line) {
        <TaskLine line={Line { ..line, has_children: item.is_open == true }} span={@span}/>
      }
    }
    view buttons(item) {
      <button
        class="ghost icon small add"
        aria-label="Add a subtask to {item.label}"
        data-tip="Add a subtask"
        on.click={add_subtask(item.id)}
      >
        <Icon name={icons.plus}/>
      </button>
    }
  </movable.Movable>
  <p class="hint muted wide-only">
    "Click a task to change it. To move it, drag it, or press Alt, Shift and an arrow."
  </p>
}

fn week_label(weeks: Int) -> Text {
  if weeks == 0 { "Event" } else if weeks < 0 { "−{-weeks} wk" } else { "+{weeks} wk" }
}

view TaskLine(line: Line, span: Span) {
  <span class="words">
    <span class="title">{line.row.task.title}</span>
    <span class="remark">{words.timing(store.series.outline, line.row.task)}</span>
  </span>
  <span class="stamp">{words.from_event(sample_day - line.row.due)}</span>
  <div class="track"><Thread line={line} span={span} event_day={sample_day}/></div>
}
