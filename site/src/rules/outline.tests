// Draws the master tasks on one line, with a dash for each level of nesting.
fn drawn(outline: Outline) -> Text {
  outline.master_tasks().map(task => "{"-".repeat(task.depth)}{task.title}").join(" ")
}

const publicity = 0
const room = 1
const posters = 2
const design = 3

fn sample() -> Outline {
  var outline = Outline()
  for (parent, title) in [(none, "Publicity"), (none, "Room"), (some(publicity), "Posters")] {
    _ = outline.add(parent, title, 7, :master)
  }

  _ = outline.add(posters, "Design", 3, :master)
  outline
}

test "a new task goes last under its parent" {
  var outline = sample()
  _ = outline.add(publicity, "Press", 2, :master)
  expect drawn(outline) == "Publicity -Posters --Design -Press Room"
}

test "a title can't be used twice under one parent, whatever its case" {
  var outline = sample()
  expect outline.add(publicity, "POSTERS", 1, :master) fails :title_taken
  expect outline.add(publicity, "Posters", 1, :one_off(4)) fails :title_taken
  expect outline.revise(room, "publicity", 1) fails :title_taken
  outline.revise(room, "ROOM", 1)
  _ = outline.add(room, "Posters", 1, :master)
  expect drawn(outline) == "Publicity -Posters --Design ROOM -Posters"
  expect outline.move(posters, room, none) fails :title_taken
}

test "removing a task takes its branch, but leaves a one-off task" {
  var outline = sample()
  banner = outline.add(posters, "Banner", 1, :one_off(4))
  outline.remove(publicity)
  expect drawn(outline) == "Room"
  expect outline.get(banner)?.scope == some(Scope.one_off(4))
  expect outline.add(posters, "Proofs", 1, :master) fails :no_such_task
}

test "a task that's added again is the one that was removed" {
  var outline = sample()
  outline.remove(posters)
  expect outline.add(publicity, "posters", 5, :master) == posters
  expect drawn(outline) == "Publicity -posters Room"
}

test "a new master task takes over from the one-off tasks with its title" {
  var outline = sample()
  first = outline.add(room, "Ramp", 1, :one_off(4))
  second = outline.add(room, "Ramp", 2, :one_off(5))
  expect outline.add(room, "Ramp", 3, :master) == first
  expect outline.get(second)?.scope == some(Scope.removed)
}

test "a task moves with its branch, but never into it" {
  var outline = sample()
  expect outline.move(publicity, design, none) fails :inside_itself
  outline.move(posters, none, publicity)
  expect drawn(outline) == "Posters -Design Publicity Room"
  outline.move(posters, room, none)
  expect drawn(outline) == "Publicity Room -Posters --Design"
}

type Pick = Int where 0 <= it < 6
type Step = add(parent: Pick?) | move(id: Pick, parent: Pick?, before: Pick?)

// The model is a plain list of each task's parent, by its id.
fn is_within(parents: [Int?], id: Int?, ancestor: Int) -> Bool {
  at = id else return false
  at == ancestor or is_within(parents, parents[at], ancestor)
}

test "every task keeps its parent, unless it's the one that's moved" (steps: List<Step>) {
  var outline = sample()
  var parents: List<Int?> = [none, none, publicity, posters]
  for step in steps {
    match step {
      :add(parent) => {
        if (parent else 0) >= parents.size { continue }
        expect outline.add(parent, "Task {parents.size}", 1, :master) == parents.size
        parents.push(parent)
      }
      :move(id, parent, before) => {
        if [id, parent else 0, before else 0].any(pick => pick >= parents.size) { continue }
        if is_within(parents, parent, id) {
          expect outline.move(id, parent, before) fails :inside_itself
          continue
        }

        outline.move(id, parent, before)
        parents[id] = parent
      }
    }

    for id, parent in parents { expect outline.parent_of(id)?.id == parent }
  }
}
