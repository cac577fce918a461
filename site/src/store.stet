// The library that's saved in this browser. Other files change it only through `attempt`, `change`
// and their versions for the closed days and the whole library.
import json { Json }
import router
import storage
import tab
import extra/undo
import widgets/toasts
import ./device
import ./rules/agenda
import ./rules/closed_days { ClosedDays }
import ./rules/library { Library }
import ./rules/open_forms { Action, Opened }
import ./rules/refusal { Refusal }
import ./rules/series { Series, SeriesId }
import ./store/starting_point
import ./words

part store/open_series, store/undoing

pub var today = device.read_today()

// In any other area, a browser that's killed can lose a minute of saves.
live slot = storage.slot(
  "library",
  starting_point.library,
  area: :unsent,
  shows_notice: false,
  on.outside_change: forget_history(),
)

pub live library = @slot.value
pub live occasions = agenda.occasions(@library)
pub live has_save_failed = @slot.has_failed

pub live is_unreadable =
  @slot.is_unreadable or (@slot.found is none and starting_point.is_unreadable)

// A page that's left open overnight has to move on to the new day.
task follow_the_clock {
  loop {
    await sleep(1m)
    @today = device.read_today()
  }
}

// A browser may freeze a tab that's hidden, which then misses what the others save.
task catch_up {
  run while tab.visible
  read_again()
}

fn read_again() {
  starting_point.read_again()
  @slot.read_again()
}

pub fn find(id: SeriesId?) -> Series? { @library.series.get(try id) }

// Returns the series that a form was opened on as it is now, or as it was if it has gone.
pub fn latest(opened: Series) -> Series { @library.series.get(opened.id) else opened }

// Returns a series' name, if there's another that it could be taken for.
pub fn name_if_needed(named: Series) -> Text? {
  if @library.series.any((id, _) => id != named.id) { named.name } else { none }
}

// Returns the library as it's saved now, for a copy that will leave the page.
pub fn newest() -> Library {
  read_again()
  @slot.value
}

// Makes and saves a change, or else returns why it was refused, for a form to show. If the change
// takes something off the screen, `notice` says so, in a toast that can undo it.
// `make_change` can't read a view's vars or parameters, so a form calls this from a plain function.
pub fn attempt_in_library(
  make_change: pure fn(edit Library) fails Refusal,
  notice: Str = "",
) -> Text? {
  read_again()
  before = copy @slot.value
  @slot.change(make_change) catch refusal { return words.refused(refusal) }
  if @slot.value != before {
    record_for_undo(before, notice)
  } else if not notice.is_empty() {
    toasts.show(notice)
  }

  none
}

// A button has nowhere to show a refusal, so that goes in a toast.
fn report(problem: Text?) {
  if problem is some(text) { toasts.show(text, kind: :error) }
}

pub fn attempt(opened: Opened, action: Action, notice: Str = "") -> Text? {
  (day, origin) = (@today, device.new_id())
  attempt_in_library(library => {
    library.change(opened.series.id, day, origin, it => opened.apply(edit it, action, day))
  }, notice: notice)
}

pub fn change(opened: Opened, action: Action, notice: Str = "") {
  report(attempt(opened, action, notice: notice))
}

pub fn attempt_in_closed_days(
  make_change: pure fn(edit ClosedDays) fails Refusal,
  notice: Str = "",
) -> Text? {
  day = @today
  attempt_in_library(it => it.change_closed(day, make_change), notice: notice)
}

pub fn change_closed_days(make_change: pure fn(edit ClosedDays) fails Refusal, notice: Str = "") {
  report(attempt_in_closed_days(make_change, notice: notice))
}
