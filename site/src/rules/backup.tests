// A backup is the one way for a series that the page didn't make to get in.
import json
import random
import ./edits
import ./helpers { day, today }
import ./library { Library, read_backup }
import ./series { Series }

fn tangled(seed: u32) -> Series {
  var rng = random.new(seed), made = edits.empty_series()
  for _ in 0..40 {
    made = edits.edited(made, edits.random_edit(edit rng, made)) catch _ { continue }
  }

  made
}

test "any series that the page can make is restored as it was" (seed: u32) {
  set_time_limit(120s)
  made = tangled(seed)
  var both = Library(made)
  both.start("second", "Second", copies: both.first().id)
  expect read_backup(json.encode(both), "spare") == both

  // An earlier version's backup has one series, with no id.
  earlier = json.encode(made).replace(`"id":"",`, "")
  expect read_backup(earlier, "Random")?.first() == Library(made).first()
}

// Returns the text once for each of its numbers, with that one replaced.
fn damaged(text: Str, number: Int) -> List<Text> {
  var found = List<Text>()
  for start in 1..text.size {
    if text[start - 1] is not (':' | '[') or not text[start].is_digit() { continue }
    var end = start
    while text[end].is_digit() { end += 1 }
    found.push("{text[..start]}{number}{text[end..]}")
  }

  found
}

test "a backup with any one number changed is refused, or else can be worked on" {
  number = each(-1, 0, 300, 2_000_000_000, Int.max_value())
  saved = if each(true, false) { json.encode(Library(tangled(1))) } else { json.encode(tangled(1)) }
  for text in damaged(saved, number) {
    backup = read_backup(text, "spare") else continue
    var restored = copy backup.first()
    for task in restored.outline.master_tasks() {
      _ = restored.change_master(:add(task.id, "New", 1, today))
    }

    _ = restored.add_event(day("2030-01-01"), "")

    // The forms indent a task by its depth, and it can't be under more tasks than there are.
    for event in restored.events_by_date() {
      expect restored.rows(event).all(row => row.task.depth < restored.outline.tasks.size)
    }
  }
}

test "a backup whose series don't fit together is refused" {
  saved = json.encode(helpers.two_series())
  expect read_backup(saved, "spare") is not none
  for (sound, edited) in [
    (`"name":"Story time"`, `"name":" EVENINGS"`),
    (`"id":"story-time"`, `"id":"evenings"`),
    (`"calendar_id":"story-time"`, `"calendar_id":"evenings"`),
    (`{"closed":{"weekdays":[]`, `{"closed":{"weekdays":[1]`),
  ] {
    expect read_backup(saved.replace(sound, edited), "spare") is none
  }

  expect read_backup(`{"closed":{},"series":{}}`, "spare") is none
}
