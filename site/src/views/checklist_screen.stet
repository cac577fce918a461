// One event's dated checklist.
import ../rules/event { Event }
import ../rules/outline { EventId }
import ../rules/timeline { Line, Span }
import ../store
import ../words
import ./event_cards { EventCards }
import ./task_parts { Remarks, Stamp, Tick, Title }
import ./threads { Backdrop, Scale, Thread }

pub view ChecklistScreen(wanted: EventId?) {
  live asked_for = store.events.first_where(event => wanted == event.id)
  live next = store.events.first_where(event => event.day >= store.today)

  if (@asked_for else @next else store.events.last()) is some(event) {
    <EventCards events={store.events} current={event.id}/>
    <Checklist event={event} key={event.id}/>
  } else {
    <div class="empty">
      <h1>"No events yet"</h1>
      <p>"Each date that you add gets its own checklist."</p>
    </div>
  }
}

view Checklist(event: Event) {
  live rows = store.series.rows(event)
  live lines = timeline.lines(store.series.outline, @rows, event.day)
  live span = timeline.span(@rows, event.day)

  <article class="sheet tint-{event.id % 6}">
    <header>
      <hgroup>
        <h1>{words.event_name(event)}</h1>
        <p>"{words.full_date(event.day)} · {words.countdown(event.day, store.today)}"</p>
      </hgroup>
    </header>
    <div class="heads">
      <Scale span={@span} event_day={event.day}>
        view label(day) { {words.month_and_day(day)} }
      </Scale>
    </div>
    <div class="rows">
      <Backdrop span={@span}/>
      <ul class="checklist">
        for line in @lines key line.row.task.id {
          <TaskRow event={event} line={line} span={@span}/>
        }
      </ul>
    </div>
  </article>
}

view TaskRow(event: Event, line: Line, span: Span) {
  live row = line.row

  <li class="task {@row.status().name}" style.--depth={line.depth}>
    <div class="about">
      <Tick event_id={event.id} row={@row} label={@row.task.title}/>
      <div>
        <Title event_id={event.id} row={@row} label={@row.task.title}/>
        <div class="remarks">
          if @row.mark.date_by_hand is none {
            <span class="remark">
              if @row.mark.is_ticked() {
                "Done"
              } else {
                {words.timing(store.series.outline, @row.task)}
              }
            </span>
          }
          <Remarks row={@row}/>
        </div>
      </div>
    </div>
    <Stamp row={@row}/>
    <Thread
      line={line}
      span={span}
      event_day={event.day}
      is_overdue={@row.is_overdue(store.today)}
    />
  </li>
}
