// Makes random changes to a library, and to a model that's written from the ticket. The model is a
// list of series that know nothing of each other, as if each were kept in a browser of its own.
import json
import random { Rng }
import ./agenda { Item }
import ./calendar_file
import ./days
import ./edits
import ./helpers { today }
import ./library { Library, read_backup }
import ./series { Series, SeriesId }

const names: List<Text> = ["Films", " FILMS ", "Owls", "Poems", "Chess"]

data Run { real: Library, model: List<Series>, backups: List<Text> }

fn Run.is_free(self, name: Str, except: SeriesId = "") -> Bool {
  @model.all(it => it.id == except or it.name.trim().lower_ascii() != name.trim().lower_ascii())
}

fn entry_ids(library: Library) -> List<Text> {
  lines = calendar_file.write(library, Clock.now()).lines()
  lines.filter(line => line.starts_with("UID:")).map(line => "{line}")
}

fn Run.edit_series(edit self, edit rng: Rng, at: Size) {
  if @model[at].events.is_empty() { return }
  step = edits.random_edit(edit rng, @model[at])

  // `add_event` tries adding one, so this only deletes one.
  if step is :replace_event(event) {
    @real.change(@model[at].id, today, "", it => it.remove_event(event))
    return @model[at].remove_event(event)
  }

  _ = @real.change(@model[at].id, today, "", it => it = edits.edited(it, step)) catch _ {}
  @model[at] = edits.edited(@model[at], step) catch _ { return }
}

fn Run.add_event(edit self, at: Size, day: days.ChosenDay) {
  id = copy @model[at].id
  if @model[at].event_on(day) is not none {
    expect @real.change(id, today, "", it => it.add_events([day], "")) fails :day_taken
    return
  }

  // The library chooses the event's id.
  @real.change(id, today, "", it => it.add_events([day], ""))
  @model[at].skip_event_ids_below(@real.get(id).next_event_id - 1)
  _ = @model[at].add_event(day, "")
}

fn Run.add_backup(edit self, text: Str, random_id: Str) {
  backup = read_backup(text, random_id) else panic("the page wrote this backup")
  var grown = copy @real
  if not backup.series.all((_, it) => @is_free(it.name)) {
    expect grown.add_all(backup, today, random_id) fails :name_taken(_)
    return
  }

  grown.add_all(backup, today, random_id)
  for at, given in backup.series.values() {
    added = grown.series.values()[@real.series.size + at]
    would_clash = @model.any(it => {
      it.calendar_id == given.calendar_id and it.events.keys().any(id => given.events.has(id))
    })

    expect (added.calendar_id != given.calendar_id) == would_clash
    var expected = given.counted_by(@model[0].closed)
    expected.make_moved_tasks_ordinary(given, today)
    (expected.id, expected.calendar_id) = (added.id, added.calendar_id)
    @model.push(expected)
  }

  @real = grown
}

fn Run.take_step(edit self, edit rng: Rng, random_id: Str) {
  at = rng.below(@model.size)
  (id, name) = (copy @model[at].id, names[rng.below(names.size)])
  match rng.below(16) {
    0 if @is_free(name) => {
      @real.start(random_id, name, copies: id)
      @model.push(Series.new_like(@model[at], name, random_id))
    }
    0 => expect @real.start(random_id, name) fails :name_taken(_)
    1 if @is_free(name, except: id) => {
      @real.change(id, today, "", it => it.name = name)
      @model[at].name = name
    }
    1 => expect @real.change(id, today, "", it => it.name = name) fails :name_taken(_)
    2 if @model.size > 1 => {
      @real.remove(id)
      _ = @model.remove(at)
    }
    2 => expect @real.remove(id) fails :only_series
    3 => {
      weekday = 2 + rng.below(6)
      @real.change_closed(today, it => {
        if it.weekdays.has(weekday) { it.open_weekday(weekday) } else { it.close_weekday(weekday) }
      })

      for edit series in @model {
        before = copy series
        series.closed = @real.closed
        series.make_moved_tasks_ordinary(before, today)
      }
    }
    4 => @backups.push(if rng.below(2) == 0 { json.encode(@real) } else { json.encode(@model[at]) })
    5 | 6 => @add_backup(copy @backups[rng.below(@backups.size)], random_id)
    7 | 8 => @add_event(at, today + 2 * rng.below(4))
    else => @edit_series(edit rng, at)
  }
}

// Puts the series' own lists together, in the order that the ticket gives.
fn merged(model: [Series], own_part: fn(Series) -> List<Item>) -> List<Item> {
  var keyed = List<((Int, Int, Int, Int), Item)>()
  for rank, series in model {
    for place, item in own_part(series) {
      event = series.events.get(item.event) else panic("an item has an event")
      keyed.push(((item.row.due, event.day, rank, place), item))
    }
  }

  keyed.sorted_by(it => it.0).map(it => it.1)
}

test "series keep to themselves, and combine into one week and one calendar file" (seed: u32) {
  set_time_limit(120s)
  var rng = random.new(seed)
  real = Library(edits.empty_series())

  // An earlier version gave this the same calendar id, and carried on with the events' ids.
  var later = Series("Later")
  later.skip_event_ids_below(real.first().next_event_id)
  _ = later.add_event(today, "")
  var run = Run { real, model: [real.first()], backups: [json.encode(real), json.encode(later)] }
  for count in 0..60 {
    run.take_step(edit rng, "random{count}")
    expect run.real.series.values() == run.model
    if count % 10 != 9 { continue }

    week = agenda.week(agenda.combined_items(run.real), today, today)
    expect week.due == merged(run.model, it => agenda.week(agenda.all_items(it), today, today).due)
    expect week.carried_over
      == merged(run.model, it => agenda.week(agenda.all_items(it), today, today).carried_over)

    ids = entry_ids(run.real)
    expect Set.of(ids).size == ids.size and ids == run.model.flat_map(it => entry_ids(Library(it)))
  }
}
