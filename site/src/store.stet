// The library that's saved in this browser. Other files change it only through `attempt`, `change`
// and their versions for the closed days and the whole library. This also knows which series is
// open in this tab.
import json { Json }
import locale
import router
import storage
import tab
import uuid
import extra/undo
import widgets/toasts
import ./example
import ./rules/agenda
import ./rules/closed_days { ClosedDays }
import ./rules/days { Day }
import ./rules/library { Library }
import ./rules/open_forms { Action, Opened }
import ./rules/refusal { Refusal }
import ./rules/series { Series, SeriesId }
import ./words

pub var today = read_today()

var first_visit = example.around(read_today(), example_id())
var history = undo.History<Library>.new(max_steps: 200)

// Earlier versions of the page saved their one series in these. They're only read, and stand in
// until the next save. A tab that's still running such a version can't overwrite the library.
live oldest_slot = storage.slot("series", @first_visit)
live old_slot = storage.slot("series", @oldest_slot.value, area: :unsent)

// In any other area, a browser that's killed can lose a minute of saves.
live slot = storage.slot(
  "library",
  Library(@old_slot.value),
  area: :unsent,
  shows_notice: false,
  on.outside_change: forget_history(),
)

// The name is there for saying which series it was, once that has gone.
data Choice is Json { id: SeriesId, name: Text }

live choice = storage.slot<Choice?>("open-series", none, area: :session, shows_notice: false)

// A checklist's address names its series, and so opens it.
live linked = router.query("series")

// The series that was open here until it went.
var lost: Choice? = none

pub live library = @slot.value
pub live series = find(@linked) else find(@choice.value?.id) else @library.first()
pub live lost_name: Text? = if find(@lost?.id) is none { @lost?.name } else { none }
pub live events = @series.events_by_date()
pub live items = agenda.all_items(@series)
pub live occasions = agenda.occasions(@library)
pub live has_save_failed = @slot.has_failed

live is_old_unreadable =
  @old_slot.is_unreadable or (@old_slot.found is none and @oldest_slot.is_unreadable)

pub live is_unreadable = @slot.is_unreadable or (@slot.found is none and @is_old_unreadable)
pub live can_undo = @history.can_undo()
pub live can_redo = @history.can_redo()

fn read_today() -> Day {
  date = locale.local_date(Clock.now()) else panic("the device's own time zone is always known")
  date.day_number()
}

pub fn new_id() -> Text { "{uuid.v4(Random.bytes(16))}" }

// Until the first save, each tab makes its own example, and they have to be the same series.
fn example_id() -> SeriesId {
  if Storage.get(:local, "example-id") is some(id) { return id }
  id = new_id()
  _ = Storage.set(:local, "example-id", id)
  id
}

// A page that's left open overnight has to move on to the new day.
task follow_the_clock {
  loop {
    await sleep(1m)
    @today = read_today()
  }
}

// A browser may freeze a tab that's hidden, which then misses what the others save.
task catch_up {
  run while tab.visible
  read_again()
}

fn read_again() {
  @old_slot.read_again()
  @slot.read_again()
}

pub fn find(id: SeriesId?) -> Series? { @library.series.get(try id) }

// Opening the series that has stood in for a lost one stops the tab from reporting that.
pub fn open(id: SeriesId) {
  chosen = find(id) else return
  @lost = none
  if router.query("show") == "checklists" and (@linked else @series.id) != id { leave_event() }
  @choice.set(Choice { id, name: chosen.name })
}

fn leave_event() { router.replace("?show={router.query("show") else "week"}") }

pub fn dismiss_loss() { @lost = none }

// Whichever series is open becomes the choice, so a tab doesn't jump back when Undo restores
// another.
task keep_the_choice {
  restart on @linked, @series.id, @series.name

  if @choice.value is some(was) and not @library.series.has(was.id) {
    @lost = was
  } else if @linked is some(id) and id != @series.id {
    toasts.show(words.refused(:no_such_series))
  }

  @choice.set(Choice { id: @series.id, name: @series.name })
  if @linked is some(id) and id != @series.id { leave_event() }
}

// Returns the series that a form was opened on as it is now, or as it was if it has gone.
pub fn latest(opened: Series) -> Series { @library.series.get(opened.id) else opened }

// Returns a series' name, if there's another that it could be taken for.
pub fn name_if_needed(named: Series) -> Text? {
  if @library.series.any((id, _) => id != named.id) { named.name } else { none }
}

// Returns the library as it's saved now, for a copy that will leave the page.
pub fn newest() -> Library {
  read_again()
  @slot.value
}

// Makes and saves a change, or else returns why it was refused, for a form to show. If the change
// takes something off the screen, `notice` says so, in a toast that can undo it.
pub fn attempt_in_library(
  make_change: pure fn(edit Library) fails Refusal,
  notice: Str = "",
) -> Text? {
  read_again()
  before = copy @slot.value
  @slot.change(make_change) catch refusal { return words.refused(refusal) }
  if @slot.value != before {
    @history.record(before)
    if notice.is_empty() { offer_undo.stop() } else { offer_undo(notice) }
  } else if not notice.is_empty() {
    toasts.show(notice)
  }

  none
}

// A button has nowhere to show a refusal, so that goes in a toast.
fn report(problem: Text?) {
  if problem is some(text) { toasts.show(text, kind: :error) }
}

pub fn attempt(opened: Opened, action: Action, notice: Str = "") -> Text? {
  (day, origin) = (@today, new_id())
  attempt_in_library(library => {
    library.change(opened.series.id, day, origin, it => opened.apply(edit it, action, day))
  }, notice: notice)
}

pub fn change(opened: Opened, action: Action, notice: Str = "") {
  report(attempt(opened, action, notice: notice))
}

pub fn attempt_in_closed_days(
  make_change: pure fn(edit ClosedDays) fails Refusal,
  notice: Str = "",
) -> Text? {
  day = @today
  attempt_in_library(it => it.change_closed(day, make_change), notice: notice)
}

pub fn change_closed_days(make_change: pure fn(edit ClosedDays) fails Refusal, notice: Str = "") {
  report(attempt_in_closed_days(make_change, notice: notice))
}

// Any later change takes the toast away, since its button would then undo something else.
action offer_undo(notice: Text) {
  restart if running

  if await toasts.show_with_button(notice, "Undo that") { step(:back) }
}

pub table Direction | button: Str {
  back              | "Undo"
  forward           | "Redo"
}

// The series that the screen is about, if it's about one. Undo names any other that it changes.
var on_screen: SeriesId? = none

pub fn set_on_screen(id: SeriesId?) { @on_screen = id }

pub fn undo_or_redo(direction: Direction) {
  offer_undo.stop()
  step(direction)
}

fn step(direction: Direction) {
  read_again()
  var value = copy @slot.value
  has_moved = match direction {
    :back => @history.undo(edit value)
    :forward => @history.redo(edit value)
  }

  if not has_moved { return }
  if words.undone(direction.button, @library, value, @on_screen) is some(notice) {
    toasts.show(notice)
  }

  was_open = copy @series.id
  @slot.set(value)
  if @series.id != was_open { open(@series.id) }
}

// After another tab has saved, going back to one of this tab's versions would erase its work.
fn forget_history() {
  offer_undo.stop()
  @history.clear()
}
