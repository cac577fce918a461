// The series that's saved in this browser. Other files change it only through `change`.
import locale
import storage
import widgets/toasts
import ./example
import ./rules/agenda
import ./rules/days { Day }
import ./rules/refusal { Refusal }
import ./rules/series { Series }

pub var today = read_today()

var first_visit = example.around(read_today())
live slot = storage.slot("series", @first_visit)

pub live series = @slot.value
pub live events = @series.events_by_date()
pub live items = agenda.all_items(@series)

fn read_today() -> Day {
  date = locale.local_date(Clock.now()) else panic("the device's own time zone is always known")
  date.day_number()
}

// A page that's left open overnight has to move on to the new day.
task follow_the_clock {
  loop {
    await sleep(1m)
    @today = read_today()
  }
}

// Makes and saves a change. A form calls this, and shows a refusal beside its fields.
pub fn change<R: Owned>(make_change: pure fn(edit Series) -> R fails Refusal) -> R fails Refusal {
  @slot.change(make_change)
}

// A button has nowhere to show a refusal, so it calls this.
pub fn change_or_warn(make_change: pure fn(edit Series) fails Refusal) {
  change(make_change) catch refusal { toasts.show(refusal.message, kind: :error) }
}
