// The event dates and the closed days.
import icons { Icon }
import ../store
import ../words
import ./addresses
import ./calendar { Calendar }
import ./closed_days_panel { ClosedDaysPanel }
import ./event_dialog
import ./series_name { SeriesName }
import ./tints

pub view DatesScreen() {
  <div class="dates">
    <div class="sheet side">
      <EventList/>
      <ClosedDaysPanel/>
    </div>
    <Calendar/>
  </div>
}

view EventList() {
  <section class="panel">
    <hgroup>
      <SeriesName series={store.series}/>
      <h2>"Events"</h2>
    </hgroup>
    if store.events.is_empty() {
      <p class="muted">"Each date that you add gets its own checklist."</p>
    }
    <ul class="list events" tabindex="-1">
      for event in store.events {
        <li class="tint-{tints.of(event.id)}">
          <div>
            <a href={addresses.checklist(store.series.id, event.id)}>{words.event_name(event)}</a>
            <small>
              {words.full_date(event.day)}
              if store.library.closed.is_closed(event.day) {
                <span class="remark moved">" · a closed day"</span>
              }
            </small>
          </div>
          <button
            class="ghost icon small"
            aria-label="Change {words.event_name(event)}"
            data-tip="Change"
            on.click={event_dialog.open(event)}
          >
            <Icon name={icons.pencil}/>
          </button>
        </li>
      }
    </ul>
    <button class="primary" on.click={event_dialog.open_new(store.series)}>
      <Icon name={icons.plus}/>"Add events"
    </button>
  </section>
}
