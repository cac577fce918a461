// Undo and Redo, which go through this tab's own versions of the whole library.
part of store

var history = undo.History<Library>.new(max_steps: 200)

pub live can_undo = @history.can_undo()
pub live can_redo = @history.can_redo()

// Follows a change. If there's a notice, that goes in a toast that can undo it.
fn record_for_undo(before: Library, notice: Str) {
  @history.record(before)
  if notice.is_empty() { offer_undo.stop() } else { offer_undo(notice) }
}

// Any later change takes the toast away, since its button would then undo something else.
action offer_undo(notice: Text) {
  restart if running

  if await toasts.show_with_button(notice, "Undo that") { step(:back) }
}

pub table Direction | button: Str {
  back              | "Undo"
  forward           | "Redo"
}

// The series that the screen is about, if it's about one. Undo names any other that it changes.
var on_screen: SeriesId? = none

pub fn set_on_screen(id: SeriesId?) { @on_screen = id }

pub fn undo_or_redo(direction: Direction) {
  offer_undo.stop()
  step(direction)
}

fn step(direction: Direction) {
  read_again()
  var value = copy @slot.value
  has_moved = match direction {
    :back => @history.undo(edit value)
    :forward => @history.redo(edit value)
  }

  if not has_moved { return }
  if words.undone(direction.button, @library, value, @on_screen) is some(notice) {
    toasts.show(notice)
  }

  was_open = copy @series.id
  @slot.set(value)
  if @series.id != was_open { open(@series.id) }
}

// After another tab has saved, going back to one of this tab's versions would erase its work.
fn forget_history() {
  offer_undo.stop()
  @history.clear()
}
