// One event's dated checklist.
import ../rules/checklist { Row }
import ../rules/event { Event }
import ../rules/outline { EventId }
import ../store
import ../words
import ./event_cards { EventCards }
import ./task_parts { Remarks, Stamp, Tick }

pub view ChecklistScreen(wanted: EventId?) {
  live asked_for = store.events.first_where(event => wanted == event.id)
  live next = store.events.first_where(event => event.day >= store.today)

  if (@asked_for else @next else store.events.last()) is some(event) {
    <EventCards events={store.events} current={event.id}/>
    <Checklist event={event} key={event.id}/>
  } else {
    <div class="empty">
      <h1>"No events yet"</h1>
      <p>"Each date that you add gets its own checklist."</p>
    </div>
  }
}

view Checklist(event: Event) {
  live rows = store.series.rows(event)

  <article class="sheet tint-{event.id % 6}">
    <header>
      <hgroup>
        <h1>{words.event_name(event)}</h1>
        <p>"{words.full_date(event.day)} · {words.countdown(event.day, store.today)}"</p>
      </hgroup>
    </header>
    <ul class="checklist">
      for row in @rows key row.task.id { <TaskRow event={event} row={row}/> }
    </ul>
  </article>
}

view TaskRow(event: Event, row: Row) {
  <li class="task {row.status().name}" style.--depth={row.task.depth}>
    <div class="about">
      <Tick event_id={event.id} row={row} label={row.task.title}/>
      <div>
        <span class="title">{row.task.title}</span>
        <div class="remarks">
          if row.is_calculated() {
            <span class="remark">{words.timing(store.series.outline, row.task)}</span>
          }
          <Remarks row={row}/>
        </div>
      </div>
    </div>
    <Stamp row={row}/>
  </li>
}
