// Runs random edits on a series and on a slow model that's written from the brief alone. The model
// has parents where the outline has depths, and works each deadline out by recursion.
import ./agenda
import ./closed_days { Closure }
import ./days
import ./event { Mark }
import ./series { Series }

// The edits are made on this Monday, and the events are 20 and 40 days after it.
const start = 20_822

type Pick = Int where 0 <= it < 6
type Which = Int where 0 <= it < 2
type Offset = Int where 0 <= it < 45
type Gap = Int where -3 <= it < 9

type Step =
  | add(parent: Pick?, lead: Gap)
  | retime(Pick, Gap)
  | move(Pick, parent: Pick?)
  | remove(Pick)
  | tick(Which, Pick)
  | untick(Which, Pick)
  | set_date(Which, Pick, Offset)
  | close(Offset)
  | close_yearly(Offset, years_ago: Gap)
  | reopen_yearly(Pick)

data PlainTask { parent: Int?, lead: Int, is_removed: Bool = false }

data Model {
  tasks: List<PlainTask> = [],
  closed: List<Int> = [],
  // The month and day on which each yearly closure begins. It lasts two days.
  yearly: List<(Int, Int)> = [],
  ticks: Map<(Int, Int), Int> = Map(),
  dates: Map<(Int, Int), Int> = Map(),
}

fn Model.due(self, event: Int, id: Int) -> Int {
  if @dates.get((event, id)) is some(day) { return day }
  if @ticks.get((event, id)) is some(day) { return day }
  from = if @tasks[id].parent is some(parent) {
    @due(event, parent)
  } else {
    start + 20 * (event + 1)
  }

  var day = from - @tasks[id].lead
  while @is_closed(day) { day -= 1 }
  day
}

fn Model.is_closed(self, day: Int) -> Bool {
  @closed.has(day)
    or days.to_date(day).weekday() == 7
    or [day - 1, day].map(days.to_date).any(date => @yearly.has((date.month, date.day)))
}

fn Model.lists(self, event: Int, id: Int) -> Bool {
  id < @tasks.size
    and (not @tasks[id].is_removed or @ticks.has((event, id)) or @dates.has((event, id)))
}

fn Model.is_in_master(self, id: Int?) -> Bool {
  at = id else return true
  at < @tasks.size and not @tasks[at].is_removed
}

fn Model.is_within(self, id: Int?, ancestor: Int) -> Bool {
  at = id else return false
  at == ancestor or @is_within(@tasks[at].parent, ancestor)
}

fn take_step(edit real: Series, edit model: Model, step: Step) {
  match step {
    :add(parent, lead) if model.is_in_master(parent) => {
      _ = real.change_master(:add(parent, "Task {model.tasks.size}", lead, start))
      model.tasks.push(PlainTask { parent, lead })
    }
    :retime(id, lead) if model.is_in_master(id) => {
      _ = real.change_master(:revise(id, "Task {id}", lead))
      model.tasks[id].lead = lead
    }
    :move(id, parent) if model.is_in_master(id) and model.is_in_master(parent) => {
      if model.is_within(parent, id) { return }
      _ = real.change_master(:move(id, parent, none))
      model.tasks[id].parent = parent
    }
    :remove(id) if model.is_in_master(id) => {
      _ = real.change_master(:remove(id))
      for other in 0..model.tasks.size {
        if model.is_within(other, id) { model.tasks[other].is_removed = true }
      }
    }
    :tick(event, id) if model.lists(event, id) => {
      real.tick(event, id)
      model.ticks[(event, id)] = model.due(event, id)
    }
    :untick(event, id) if model.lists(event, id) => {
      real.untick(event, id)
      _ = model.ticks.swap_remove((event, id))
    }
    :set_date(event, id, offset) if model.lists(event, id) => {
      real.set_mark(event, id, Mark { ..real.row(event, id).mark, date_by_hand: start + offset })
      model.dates[(event, id)] = start + offset
    }
    :close(offset) => {
      real.closed.add_closure(Closure { first: start + offset, last: start + offset + 1 })
      model.closed.extend([start + offset, start + offset + 1])
    }
    :close_yearly(offset, years_ago) => {
      date = days.to_date(start + offset)
      first = days.chosen(date.plus_months(-12 * years_ago)) else panic("it's near 2027")
      real.closed.add_yearly(Closure { first, last: first + 1 }.every_year())
      if not model.yearly.has((date.month, date.day)) { model.yearly.push((date.month, date.day)) }
      model.yearly.sort()
    }
    :reopen_yearly(at) if at < model.yearly.size => {
      real.closed.remove_yearly(copy real.closed.yearly[at])
      _ = model.yearly.remove(at)
    }
    else => {}
  }
}

fn Model.items(self) -> List<(Int, Int, Int, Bool)> {
  var items = List<(Int, Int, Int, Bool)>()
  for event in 0..2 {
    for id in 0..@tasks.size {
      if @lists(event, id) {
        items.push((event, id, @due(event, id), @ticks.has((event, id))))
      }
    }
  }

  items
}

test "the combined list agrees with the model after every edit" (steps: List<Step>) {
  var real = Series("Model"), model = Model {}
  real.closed.close_weekday(7)
  for offset in [20, 40] { _ = real.add_event(start + offset, "") }

  opening: List<Step> = [:add(none, 5), :add(0, 3), :add(1, 2), :add(none, -1)]
  for step in opening + steps {
    take_step(edit real, edit model, step)
    items = agenda.all_items(real)
    found = items.map(it => (it.event, it.row.task.id, it.row.due, it.row.status() == :done))
    expect found.sorted() == model.items()
  }
}
