// The tasks of a series, nested and in order. Every event's checklist is worked out from this one
// outline, so there are no copies to keep in step.
import json { Json }
import unicode
import ./origins { HasOrigin, Origin, has_true_origin }
import ./refusal { Refusal }

pub const max_lead = 365

pub type TaskId = Int
pub type EventId = Int

// How many days before its parent a task is due. It's negative for a task that comes after.
pub type Lead = Int where -max_lead <= it <= max_lead

// A removed task stays in the outline, since an event may have a tick or a date for it.
pub type Scope = master | one_off(EventId) | removed

// A task's parent is the nearest one above it that has a smaller depth. So no task can ever be its
// own ancestor.
pub data Task {
  key id: TaskId,
  title: Text,
  lead: Lead,
  depth: Size,
  scope: Scope,
  origin: Origin = "",
}

pub type Outline { pub readonly tasks: List<Task> = [] }
  // The ids count up from 0, and each belongs to exactly one task.
  claim every task in @tasks { 0 <= task.id < @tasks.size }
  // allow(slow-guard): one person types the outline by hand, so it stays small.
  claim every id in 0..@tasks.size { @tasks.count(task => task.id == id) == 1 }
  // With those two, this means that no task is ever forgotten.
  claim every method { @tasks.size >= old @tasks.size }

pub Outline is Json

// Whether all that happened is that an event's own tasks were removed, that tasks were added which
// no other event asks for, and that the task `revised` got another title or lead.
pub spec fn changes_only_own_tasks(
  own: EventId,
  revised: TaskId?,
  before: Outline,
  after: Outline,
) -> Bool {
  before.tasks.size <= after.tasks.size
    and (every id in 0..after.tasks.size { spares(id, own, revised, before, after) })
}

spec fn spares(
  id: TaskId,
  own: EventId,
  revised: TaskId?,
  before: Outline,
  after: Outline,
) -> Bool {
  now = after.get(id) else return false
  was = before.get(id) else return now.scope == :removed or now.scope == :one_off(own)
  after.parent_of(id)?.id == before.parent_of(id)?.id
    and now.depth == was.depth
    and (now.scope == was.scope or (was.scope == :one_off(own) and now.scope == :removed))
    and (revised == id or (now.title == was.title and now.lead == was.lead))
}

// Whether each task has kept its title, and the event asks for none that it didn't before.
pub spec fn brings_nothing_back(own: EventId, before: Outline, after: Outline) -> Bool {
  every id: TaskId {
    if before.get(id) is some(was) {
      after.get(id) is some(now)
        and now.title == was.title
        and (was.scope == :master
          or was.scope == :one_off(own)
          or now.scope == was.scope
          or now.scope == :removed)
    }
  }
}

pub fn Outline.new() -> Outline { Outline {} }

// A search for a task's id finds that task.
spec fn finds_each(outline: Outline) -> Bool {
  every at, task in outline.tasks { outline.tasks.find_where(it => it.id == task.id) == at }
}

proof fn ids_are_distinct(outline: Outline) {
  claim finds_each(outline)

  prove every at, task in outline.tasks {
    outline.tasks.find_where(it => it.id == task.id) == at
  } by {
    is_first_with_id(outline, at, task.id)
  }
}

// If an earlier task had the same id, that id would be counted twice.
proof fn is_first_with_id(outline: Outline, at: Size, id: TaskId) {
  require at < outline.tasks.size and outline.tasks[at].id == id

  spec tasks = outline.tasks
  claim tasks.find_where(task => task.id == id) == at

  prove tasks.count(task => task.id == id) == 1
}

pub fn Outline.get(self, id: TaskId) -> Task? {
  claim (result is not none) == (0 <= id < @tasks.size)
  claim every task in @tasks {
    if task.id == id { result == task }
  }

  proof ids_are_distinct(self)
  @tasks.first_where(task => task.id == id)
}

pub spec fn has_true_origins(before: Outline, after: Outline, origin: Str) -> Bool {
  every task in after.tasks { has_true_origin(before.get(task.id), task, origin) }
}

pub spec fn changes_only_origins(before: Outline, after: Outline) -> Bool {
  after.tasks.size == before.tasks.size
    and (every at, task in after.tasks { task == Task { ..before.tasks[at], origin: task.origin } })
}

pub fn Outline.record_origins(edit self, before: Outline, origin: Str) {
  claim has_true_origins(before, self, origin) and changes_only_origins(old self, self)

  if self == before { return }
  for edit task in @tasks { task.record_origin(before.get(task.id), origin) }
}

pub fn Outline.master_tasks(self) -> List<Task> { @tasks.filter(task => task.scope == :master) }

// Returns an outline of just the master's tasks, which get new ids.
pub fn Outline.master_copy(self) -> Outline {
  spec master = @tasks.filter(task => task.scope == :master)
  claim result.tasks.size == master.size
  claim every at, task in result.tasks { task == Task { ..master[at], id: at } }

  var tasks = @master_tasks()
  for at, edit task in tasks { task.id = at }
  Outline { tasks }
}

// Returns the position of the parent, or none for a task that hangs from the event itself.
pub fn Outline.parent_at(self, position: Size) -> Size? {
  require position < @tasks.size
  spec depth = @tasks[position].depth
  claim if result is some(parent) { parent < position and @tasks[parent].depth < depth }
  claim every between in ((result else -1) + 1)..position { @tasks[between].depth >= depth }

  @tasks[..position].find_last_where(above => above.depth < @tasks[position].depth)
}

pub fn Outline.parent_of(self, id: TaskId) -> Task? {
  claim every at, task in @tasks {
    if task.id == id { result == @parent_at(at).map(parent => @tasks[parent]) }
  }

  proof ids_are_distinct(self)
  position = try @tasks.find_where(task => task.id == id)
  @tasks[try @parent_at(position)]
}

fn Outline.position_of(self, id: TaskId) -> Size {
  @tasks.find_where(task => task.id == id) else fail Refusal.no_such_task
}

// Returns the position just after a task's last descendant.
fn Outline.end_of(self, position: Size) -> Size {
  require position < @tasks.size
  claim position < result <= @tasks.size
  claim every inside in (position + 1)..result { @tasks[inside].depth > @tasks[position].depth }
  claim result == @tasks.size or @tasks[result].depth <= @tasks[position].depth

  var end = position + 1
  while end < @tasks.size and @tasks[end].depth > @tasks[position].depth { end += 1 }
  end
}

// Returns a task and all that are under it.
pub fn Outline.branch(self, id: TaskId) -> [Task] {
  claim every task in result { @tasks.has(task) }
  claim every task in @tasks {
    if task.id == id { result.has(task) }
  }

  claim every at, task in @tasks {
    if @parent_at(at) is some(parent) and result.has(@tasks[parent]) { result.has(task) }
  }

  start = @tasks.find_where(task => task.id == id) else return []
  proof ids_are_distinct(self)
  @tasks[start..@end_of(start)]
}

pub fn Outline.children(self, id: TaskId) -> List<Task> {
  claim every task in result { @get(task.id) == task }

  @branch(id).filter(task => @parent_of(task.id)?.id == id)
}

// Returns the master tasks that a task could hang from, which leaves out its own branch.
pub fn Outline.possible_parents(self, id: TaskId?) -> List<Task> {
  start = @tasks.find_where(task => id == task.id) else return @master_tasks()
  (@tasks[..start] + @tasks[@end_of(start)..]).filter(task => task.scope == :master)
}

// Returns the position and the depth that a new last child of `parent` would have.
fn Outline.last_place_in(self, parent: TaskId?) -> (Size, Size) {
  position = @position_of(parent else return (@tasks.size, 0))
  (@end_of(position), @tasks[position].depth + 1)
}

// A task can only hang from one that's on every checklist that it's on itself.
fn Outline.check_parent(self, parent: TaskId?, scope: Scope) {
  above = @tasks[@position_of(parent else return)]
  if above.scope == :removed { fail Refusal.no_such_task }
  if above.scope != :master and above.scope != scope { fail Refusal.parent_not_in_master }
}

pub spec fn Outline.have_same_name(self, first: TaskId, second: TaskId) -> Bool {
  @get(first) is some(a)
    and @get(second) is some(b)
    and unicode.name_key(a.title) == unicode.name_key(b.title)
}

fn Outline.children_named(self, parent: TaskId?, title: Str) -> List<Task> {
  name = unicode.name_key(title)
  within: [Task] = if parent is some(id) { @branch(id) } else { @tasks }
  within.filter(task => unicode.name_key(task.title) == name and @parent_of(task.id)?.id == parent)
}

// Returns the tasks that have the same title and parent as this one, itself included.
pub fn Outline.namesakes(self, id: TaskId) -> List<Task> {
  claim every task in result { @have_same_name(task.id, id) }

  task = @get(id) else return []
  @children_named(@parent_of(id)?.id, task.title)
}

// Returns the master task that has this one's name, under parents that have its parents' names.
pub fn Outline.master_in_place_of(self, id: TaskId) -> TaskId? {
  parent: TaskId? = if @parent_of(id) is some(above) {
    try @master_in_place_of(above.id)
  } else {
    none
  }

  @children_named(parent, (try @get(id)).title).first_where(task => task.scope == :master)?.id
}

fn Outline.is_taken(self, parent: TaskId?, title: Str, scope: Scope) -> Bool {
  @children_named(parent, title).any(other => overlap(other.scope, scope))
}

// Whether some checklist would have a task of each scope.
table overlap(a: Scope, b: Scope) -> Bool {
  :removed        | _                => false
  _               | :removed         => false
  :one_off(first) | :one_off(second) => first == second
  _               | _                => true
}

// Adds a task as the last child of `parent`. If a master task's title was there before, that task
// comes back instead. A one-off task is always new, since other events may have kept the old one.
pub fn Outline.add(edit self, parent: TaskId?, title: Str, lead: Lead, scope: Scope) -> TaskId {
  claim if scope is :one_off(event) { changes_only_own_tasks(event, none, old self, self) }

  @check_parent(parent, scope)
  (position, depth) = @last_place_in(parent)
  namesakes = @children_named(parent, title)
  if namesakes.any(task => task.scope == :master or task.scope == scope) {
    fail Refusal.title_taken
  }

  if scope == :master and namesakes.first() is some(earlier) {
    at = @position_of(earlier.id)
    @tasks[at] = Task { ..@tasks[at], title, lead }
    @promote(earlier.id)
    return earlier.id
  }

  id = @tasks.size
  @tasks.insert(position, Task { id, title, lead, depth, scope })
  id
}

// Adds a task with another's title and lead as the last child of `parent`, even beside a namesake.
pub fn Outline.add_copy(edit self, task: Task, parent: TaskId?, scope: Scope) -> TaskId {
  claim if fails { identical(self, old self) }
  claim if succeeds {
    result == (old @tasks).size
      and @tasks.size == result + 1
      and @get(result) is some(added)
      and added.title == task.title
      and added.scope == scope
  }

  claim every id in 0..(old @tasks).size {
    @get(id) == (old self).get(id) and @parent_of(id)?.id == (old self).parent_of(id)?.id
  }

  (position, depth) = @last_place_in(parent)
  id = @tasks.size
  @tasks.insert(position, Task { ..task, id, depth, scope })
  id
}

// Removes a task if it's one of the event's own, and leaves those under it.
pub fn Outline.retire(edit self, id: TaskId, event: EventId) {
  claim changes_only_own_tasks(event, none, old self, self)
  claim if succeeds { @get(id) is some(task) and task.scope != :one_off(event) }

  position = @position_of(id)
  if @tasks[position].scope == :one_off(event) { @tasks[position].scope = :removed }
}

// Removes the one-off tasks of every event but these.
pub fn Outline.keep_one_offs_of(edit self, events: [EventId]) {
  for position in 0..@tasks.size {
    if @tasks[position].scope is :one_off(event) and not events.has(event) {
      @tasks[position].scope = :removed
    }
  }
}

// Puts a task in the master, where it takes over from any one-off tasks that had its title.
pub fn Outline.promote(edit self, id: TaskId) {
  position = @position_of(id)
  parent = @parent_of(id)
  if parent is some(above) and above.scope != :master { fail Refusal.parent_not_in_master }
  namesakes = @children_named(parent?.id, @tasks[position].title)
  for other in namesakes {
    if other.scope is :one_off(_) { @tasks[@position_of(other.id)].scope = :removed }
  }

  @tasks[position].scope = :master
}

pub fn Outline.revise(edit self, id: TaskId, title: Str, lead: Lead) {
  claim every event: EventId { changes_only_own_tasks(event, id, old self, self) }

  position = @position_of(id)
  task = @tasks[position]
  is_renamed = unicode.name_key(title) != unicode.name_key(task.title)
  if is_renamed and @is_taken(@parent_of(id)?.id, title, task.scope) { fail Refusal.title_taken }

  @tasks[position] = Task { ..task, title, lead }
}

// Removes a task and those under it. A one-off task under a master one belongs to its event, so it
// stays.
pub fn Outline.remove(edit self, id: TaskId) {
  claim if (old self).get(id)?.scope is some(:one_off(event)) {
    changes_only_own_tasks(event, none, old self, self)
  }

  start = @position_of(id)
  scope = @tasks[start].scope
  for position in start..@end_of(start) {
    if @tasks[position].scope == scope { @tasks[position].scope = :removed }
  }
}

// Moves a task, with those under it, into `parent`. It goes just above the child `before`, or last.
pub fn Outline.move(edit self, id: TaskId, parent: TaskId?, before: TaskId?) {
  (task, is_rehung) = (@tasks[@position_of(id)], @parent_of(id)?.id != parent)
  if is_rehung and @is_taken(parent, task.title, task.scope) { fail Refusal.title_taken }
  @move_branch(id, parent, before)
}

// This is one step, since only the new title has to be free, and only under the new parent.
pub fn Outline.revise_and_move(edit self, id: TaskId, title: Str, lead: Lead, parent: TaskId?) {
  if @parent_of(id)?.id == parent { return @revise(id, title, lead) }
  if @is_taken(parent, title, @tasks[@position_of(id)].scope) { fail Refusal.title_taken }
  @move_branch(id, parent, none)
  position = @position_of(id)
  @tasks[position] = Task { ..@tasks[position], title, lead }
}

fn Outline.move_branch(edit self, id: TaskId, parent: TaskId?, before: TaskId?) {
  start = @position_of(id)
  end = @end_of(start)
  if parent is some(into) and start <= @position_of(into) < end { fail Refusal.inside_itself }

  @check_parent(parent, @tasks[start].scope)
  (last, depth) = @last_place_in(parent)
  target = if before is some(sibling) and @parent_of(sibling)?.id == parent {
    @position_of(sibling)
  } else {
    last
  }

  shift = depth - @tasks[start].depth
  branch = @tasks[start..end].map(each => Task { ..each, depth: each.depth + shift })
  rest = @tasks[..start] + @tasks[end..]
  gap = if target >= end { target - branch.size } else { min(target, start) }
  @tasks = rest[..gap] + branch + rest[gap..]
}
