// The weekly closed days, and the list of holidays and other closures.
import icons { Icon }
import locale
import time
import unicode
import ../rules/closed_days { Closure, Listed, max_closure_days }
import ../rules/days { Day, Weekday }
import ../store
import ../words
import ./forms { FormDialog }

// The first day of the closure that's being added.
var adding_from: Day? = none

pub fn add_closure_from(day: Day) { @adding_from = day }

fn close_dialog() { @adding_from = none }

pub fn reopen(listed: Listed) {
  store.change_closed_days(
    closed => match listed {
      :yearly(closure) => closed.remove_yearly(closure)
      :once(closure) => closed.remove_closure(closure)
    },
    notice: words.reopened(listed),
  )
}

fn set_closed(weekday: Weekday, is_closed: Bool) {
  store.change_closed_days(closed => {
    if is_closed { closed.close_weekday(weekday) } else { closed.open_weekday(weekday) }
  })
}

pub view ClosedDaysPanel() {
  live closed = store.library.closed
  live week_start = days.start_of_week(0, locale.first_weekday())

  <section class="panel">
    <h2>"Closed days"</h2>
    <p class="muted">
      "These are the library's, and hold for every series. "
      "A calculated deadline that lands on one moves to the previous open day."
    </p>
    <div class="weekdays" role="group" aria-label="Closed every week">
      for day in @week_start..(@week_start + 7) {
        weekday = days.weekday(day)
        is_closed = @closed.weekdays.has(weekday)
        <button
          aria-label="Closed every {locale.weekday_name(weekday)}"
          aria-pressed={is_closed}
          on.click={set_closed(weekday, not is_closed)}
        >
          {locale.weekday_name(weekday, short: true)}
          <small>
            if is_closed { "closed" } else { "open" }
          </small>
        </button>
      }
    </div>
    <ul class="list closures" tabindex="-1">
      for closure in @closed.listed() key closure {
        <li>
          <div>
            if closure.reason().is_empty() { "Closed" } else { {closure.reason()} }
            <small>{words.closure_dates(closure)}</small>
          </div>
          <button
            class="ghost icon small"
            aria-label={words.reopen_label(closure)}
            data-tip="Reopen"
            on.click={reopen(closure)}
          >
            <Icon name={icons.x}/>
          </button>
        </li>
      }
    </ul>
    <button on.click={add_closure_from(store.today)}>
      <Icon name={icons.plus}/>"Add a closure"
    </button>
  </section>
}

pub view ClosureDialog() {
  if @adding_from is some(day) { <ClosureForm day={day}/> }
}

view ClosureForm(day: Day) {
  var from: time.Date? = days.to_date(day)
  var to: time.Date? = none
  var is_yearly = false
  var reason = ""
  var problem = ""

  fn save() {
    (some(first), some(last)) = (days.chosen(@from), days.chosen(@to else @from)) else {
      @problem = words.refused(:bad_date)
      return
    }

    if not first <= last < first + max_closure_days {
      @problem = "The last day has to be within a year after the first."
      return
    }

    closure = Closure { first, last, reason: unicode.trim(@reason) }
    repeats = @is_yearly
    @problem = store.attempt_in_closed_days(closed => {
      if repeats { closed.add_yearly(closure.every_year()) } else { closed.add_closure(closure) }
    }) else return close_dialog()
  }

  <FormDialog
    title="New closure"
    submit="Add"
    problem={@problem}
    on.submit={save()}
    on.close={close_dialog()}
  >
    <label>"First day" <input type="date" autofocus value={edit @from}/></label>
    <label>"Last day, if it's more than one" <input type="date" value={edit @to}/></label>
    <label><input type="checkbox" checked={edit @is_yearly}/>"Every year"</label>
    <label>"Reason" <input autocomplete="off" placeholder="Optional" value={edit @reason}/></label>
  </FormDialog>
}
