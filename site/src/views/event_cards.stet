// A card for each event, with its countdown and its progress.
import icons { Icon }
import ../rules/agenda { Occasion }
import ../rules/checklist
import ../rules/event { Event }
import ../rules/outline { EventId }
import ../rules/series { Series }
import ../store
import ../words
import ./addresses
import ./event_dialog
import ./series_name { SeriesName }
import ./tints

// `home` is the series that new events are added to, and that `current` is in.
pub view EventCards(occasions: [Occasion], home: Series, current: EventId? = none) {
  // In a long series, the open event's card may be off the side.
  task reveal_current {
    restart on current
    await next_draw()
    if current is some(id) { Window.scroll_into_view("card-{id}") }
  }

  <ul class="cards" aria-label="Events">
    for occasion in occasions key (occasion.series, occasion.event.id) {
      series = store.library.series.get(occasion.series) else continue
      event = occasion.event
      <li id={if series.id == home.id { "card-{event.id}" }}>
        <Card
          series={series}
          event={event}
          is_current={current == event.id}
          names_series={current is none}
        />
      </li>
    }
    <li class="more">
      <button class="plain" on.click={event_dialog.open_new(home)}>
        <Icon name={icons.plus}/>"Add events"
      </button>
    </li>
  </ul>
}

view Card(series: Series, event: Event, is_current: Bool, names_series: Bool) {
  live rows = series.rows(event)
  live progress = checklist.progress(@rows)
  live late = if event.is_put_away { 0 } else { @rows.count(row => row.is_overdue(store.today)) }

  <a
    class="event-card tint-{tints.of(event.id)}"
    class.put-away={event.is_put_away}
    href={addresses.checklist(series.id, event.id)}
    aria-current={if is_current { "page" }}
  >
    <span class="when">
      <span>{words.short_date(event.day)}</span>
      <b>
        if event.is_put_away { "Put away" } else { {words.countdown(event.day, store.today)} }
      </b>
    </span>
    <strong>{words.event_name(event)}</strong>
    if names_series { <SeriesName series={series}/> }
    <progress aria-hidden="true" value={@progress.done} max={max(@progress.total, 1)}></progress>
    <small>
      <span>"{@progress.done} of {@progress.total} done"</span>
      if @late > 0 { <span class="late">"{@late} late"</span> }
    </small>
  </a>
}
