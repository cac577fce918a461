// Which series is open in this tab.
part of store

// The name is there for saying which series it was, once that has gone.
data Choice is Json { id: SeriesId, name: Text }

live choice = storage.slot<Choice?>("open-series", none, area: :session, shows_notice: false)

// A checklist's address names its series, and so opens it.
live linked = router.query("series")

// The series that was open here until it went.
var lost: Choice? = none

pub live series = find(@linked) else find(@choice.value?.id) else @library.first()
pub live lost_name: Text? = if find(@lost?.id) is none { @lost?.name } else { none }
pub live events = @series.events_by_date()
pub live items = agenda.all_items(@series)

// Opening the series that has stood in for a lost one stops the tab from reporting that.
pub fn open(id: SeriesId) {
  chosen = find(id) else return
  @lost = none
  if router.query("show") == "checklists" and (@linked else @series.id) != id { leave_event() }
  @choice.set(Choice { id, name: chosen.name })
}

fn leave_event() { router.replace("?show={router.query("show") else "week"}") }

pub fn dismiss_loss() { @lost = none }

// Whichever series is open becomes the choice, so a tab doesn't jump back when Undo restores
// another.
task keep_the_choice {
  restart on @linked, @series.id, @series.name

  if @choice.value is some(was) and not @library.series.has(was.id) {
    @lost = was
  } else if @linked is some(id) and id != @series.id {
    toasts.show(words.refused(:no_such_series))
  }

  @choice.set(Choice { id: @series.id, name: @series.name })
  if @linked is some(id) and id != @series.id { leave_event() }
}
