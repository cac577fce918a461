// Adds events, or changes one.
import time
import unicode
import ../rules/days { ChosenDay, Day }
import ../rules/event { Event }
import ../rules/open_forms { Opened }
import ../rules/repeat { Count, Repeat }
import ../rules/series { Series }
import ../store
import ../words
import ./forms { FormDialog }

var opened: Opened? = none
var name = ""
var date: time.Date? = none

fn open_on(about: Opened, day: Day) {
  @opened = about
  @name = about.event?.name else ""
  @date = days.to_date(day)
}

pub fn open_new_on(day: Day) { open_on(Opened { series: store.series }, day) }

// Suggests four weeks after the last event, which keeps its weekday.
pub fn open_new(series: Series) {
  last: Day = series.events_by_date().last()?.day else store.today
  open_on(Opened { series }, max(last + 28, store.today))
}

pub fn open(event: Event) { open_on(Opened { series: store.series, event }, event.day) }

fn close() { @opened = none }

pub view EventDialog() {
  if @opened is some(opened) {
    if opened.event is some(event) {
      <ExistingEvent opened={opened} event_name={words.event_name(event)} key={event.id}/>
    } else {
      <NewEvents opened={opened}/>
    }
  }
}

view NameAndDate() {
  <label>"Date" <input type="date" autofocus value={edit @date}/></label>
  <label>
    "Name"
    <input autocomplete="off" placeholder="Optional, such as the guest's" value={edit @name}/>
  </label>
}

view NewEvents(opened: Opened) {
  live series = store.latest(opened.series)
  var pattern = Repeat.once
  var count: Int? = 6
  var problem = ""
  live valid_count: Count? = if @pattern == :once { 1 } else { Count.of(try @count) }
  live planned: List<ChosenDay>? = repeat.dates(try days.chosen(@date), @pattern, try @valid_count)

  fn save() {
    dates = copy @planned else {
      @problem = if @valid_count is none {
        "Enter from 1 to {repeat.max_count} events."
      } else {
        words.refused(:bad_date)
      }

      return
    }

    @problem = store.attempt(opened, :add_events(dates, unicode.trim(@name))) else return close()
  }

  <FormDialog
    title="New events"
    subtitle="Each one gets its own checklist"
    submit="Add"
    series={@series}
    problem={@problem}
    on.submit={save()}
    on.close={close()}
  >
    <NameAndDate/>
    <label>
      "Repeat"
      <select value={edit @pattern}>
        for choice in Repeat.all { <option value={choice.name}>{choice.label}</option> }
      </select>
    </label>
    if @pattern != :once {
      <label>"How many" <input type="number" inputmode="numeric" value={edit @count}/></label>
    }
    if @planned is some(dates) {
      <PlannedDates series={@series} dates={dates}/>
      <SharedDates series={@series} dates={dates}/>
    }
  </FormDialog>
}

view PlannedDates(series: Series, dates: [ChosenDay]) {
  <div class="row planned">
    for day in dates {
      if series.event_on(day) is not none {
        <span class="badge">"{words.short_date(day)}, already listed"</span>
      } else if store.library.closed.is_closed(day) {
        <span class="badge warning">"{words.short_date(day)}, a closed day"</span>
      } else {
        <span class="badge primary">{words.short_date(day)}</span>
      }
    }
  </div>
}

// Points out the other series' events on these dates.
view SharedDates(series: Series, dates: [ChosenDay]) {
  live others = store.occasions.filter(it => it.series != series.id and dates.has(it.event.day))

  if @others.is_empty() { return }
  <ul class="shared">
    for other in @others key (other.series, other.event.id) {
      named = words.event_of(other.event, store.find(other.series)?.name)
      <li class="remark moved">"{words.short_date(other.event.day)} also has {named}."</li>
    }
  </ul>
}

view ExistingEvent(opened: Opened, event_name: Str) {
  live series = store.latest(opened.series)
  var problem = ""

  fn save() {
    title: Text = unicode.trim(@name)
    @problem = store.attempt(opened, :save_event(days.chosen(@date), title)) else return close()
  }

  fn delete() {
    notice = "Deleted “{event_name}” and its checklist."
    @problem = store.attempt(opened, :delete_event, notice: notice) else return close()
  }

  <FormDialog
    title="Change event"
    subtitle="Its deadlines follow it, unless they're done or set by hand"
    series={@series}
    problem={@problem}
    on.submit={save()}
    on.close={close()}
  >
    view extras() {
      <button type="button" class="ghost danger" on.click={delete()}>"Delete"</button>
    }
    <NameAndDate/>
    if days.chosen(@date) is some(day) { <SharedDates series={@series} dates={[day]}/> }
  </FormDialog>
}
