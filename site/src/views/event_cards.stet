// A card for each event, with its countdown and its progress.
import icons { Icon }
import ../rules/checklist
import ../rules/event { Event }
import ../rules/outline { EventId }
import ../store
import ../words
import ./addresses
import ./event_dialog

pub view EventCards(events: [Event], current: EventId? = none) {
  // In a long series, the open event's card may be off the side.
  task reveal_current {
    restart on current
    await next_draw()
    if current is some(id) { Window.scroll_into_view("card-{id}") }
  }

  <ul class="cards" aria-label="Events">
    for event in events {
      <li id="card-{event.id}"><Card event={event} is_current={current == event.id}/></li>
    }
    <li class="more">
      <button class="plain" on.click={event_dialog.open_new(store.series)}>
        <Icon name={icons.plus}/>"Add events"
      </button>
    </li>
  </ul>
}

view Card(event: Event, is_current: Bool) {
  live rows = store.series.rows(event)
  live progress = checklist.progress(@rows)
  live late = if event.is_put_away { 0 } else { @rows.count(row => row.is_overdue(store.today)) }

  <a
    class="event-card tint-{event.id % 6}"
    class.put-away={event.is_put_away}
    href={addresses.checklist(store.series.id, event.id)}
    aria-current={if is_current { "page" }}
  >
    <span class="when">
      <span>{words.short_date(event.day)}</span>
      <b>
        if event.is_put_away { "Put away" } else { {words.countdown(event.day, store.today)} }
      </b>
    </span>
    <strong>{words.event_name(event)}</strong>
    <progress aria-hidden="true" value={@progress.done} max={max(@progress.total, 1)}></progress>
    <small>
      <span>"{@progress.done} of {@progress.total} done"</span>
      if @late > 0 { <span class="late">"{@late} late"</span> }
    </small>
  </a>
}
