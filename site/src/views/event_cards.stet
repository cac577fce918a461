// A card for each event, with its countdown and its progress.
import ../rules/checklist
import ../rules/event { Event }
import ../rules/outline { EventId }
import ../store
import ../words

pub view EventCards(events: [Event], current: EventId? = none) {
  <ul class="cards" aria-label="Events">
    for event in events {
      <li><Card event={event} is_current={current == event.id}/></li>
    }
  </ul>
}

view Card(event: Event, is_current: Bool) {
  live rows = store.series.rows(event)
  live progress = checklist.progress(@rows)
  live late = if event.is_put_away { 0 } else { @rows.count(row => row.is_overdue(store.today)) }

  <a
    class="event-card tint-{event.id % 6}"
    class.put-away={event.is_put_away}
    href="?show=checklists&event={event.id}"
    aria-current={if is_current { "page" }}
  >
    <span class="when">
      <span>{words.short_date(event.day)}</span>
      <b>
        if event.is_put_away { "Put away" } else { {words.countdown(event.day, store.today)} }
      </b>
    </span>
    <strong>{words.event_name(event)}</strong>
    <progress aria-hidden="true" value={@progress.done} max={max(@progress.total, 1)}></progress>
    <small>
      <span>"{@progress.done} of {@progress.total} done"</span>
      if @late > 0 { <span class="late">"{@late} late"</span> }
    </small>
  </a>
}
