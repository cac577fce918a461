// One event's dated checklist.
import icons { Icon }
import router
import ../rules/checklist { Row }
import ../rules/event { Event }
import ../rules/open_forms { Opened }
import ../rules/outline { EventId }
import ../rules/timeline { Line, Span }
import ../store
import ../words
import ./addresses
import ./event_cards { EventCards }
import ./event_dialog
import ./series_name { SeriesName }
import ./task_dialog
import ./task_parts { Remarks, Stamp, Tick, Title }
import ./threads { Backdrop, Scale, Thread }
import ./tints

pub view ChecklistScreen(wanted: EventId?) {
  var last_shown: EventId? = none
  live asked_for: Event? =
    store.series.events.get(try wanted) else store.series.events.get(try @last_shown)
  live next = store.events.first_where(event => event.day >= store.today)
  live shown = @asked_for else @next else store.events.last()

  // Which event is next depends on the dates, so the screen holds on to the one that it has shown.
  // An address goes on naming an event that has gone, since Undo may bring that back.
  task hold_the_event {
    restart on wanted, @shown?.id
    @last_shown = @shown?.id
    if wanted is none and @shown is some(event) {
      router.replace(addresses.checklist(store.series.id, event.id))
    }
  }

  if @shown is some(event) {
    <EventCards
      occasions={store.occasions.filter(it => it.series == store.series.id)}
      home={store.series}
      current={event.id}
    />
    <Checklist event={event} key={event.id}/>
  } else {
    <div class="empty">
      <SeriesName series={store.series}/>
      <h1>"No events yet"</h1>
      <p>"Each date that you add gets its own checklist."</p>
      <button class="primary" on.click={event_dialog.open_new(store.series)}>"Add events"</button>
    </div>
  }
}

view Checklist(event: Event) {
  live rows = store.series.rows(event)

  <article class="sheet tint-{tints.of(event.id)}">
    <header>
      <hgroup>
        <SeriesName series={store.series}/>
        <h1>{words.event_name(event)}</h1>
        <p>"{words.full_date(event.day)} · {words.countdown(event.day, store.today)}"</p>
      </hgroup>
      <Tools event={event}/>
    </header>
    if @rows.is_empty() {
      <div class="empty">
        <h2>"Nothing to do yet"</h2>
        <p>"The tasks in the master outline will appear here, with their dates."</p>
        <a class="button primary" href="?show=master">"Write the master outline"</a>
      </div>
    } else {
      <Tasks event={event} rows={@rows}/>
    }
  </article>
}

view Tasks(event: Event, rows: [Row]) {
  live lines = timeline.lines(store.series.outline, rows, event.day)
  live span = timeline.span(rows, event.day)

  <div class="heads">
    <Scale span={@span} event_day={event.day}>
      view label(day) { {words.month_and_day(day)} }
    </Scale>
  </div>
  <div class="rows">
    <Backdrop span={@span}/>
    <ul class="checklist">
      for line in @lines key line.row.task.id {
        <TaskRow event={event} line={line} span={@span}/>
      }
    </ul>
  </div>
}

view Tools(event: Event) {
  fn put_away(is_put_away: Bool) {
    store.change(Opened { series: store.series, event }, :put_away(is_put_away))
  }

  <div class="row tools">
    if event.is_put_away {
      <button class="ghost" on.click={put_away(false)}>
        <Icon name={icons.archive_restore}/>"Bring back"
      </button>
    } else if event.day < store.today {
      <button
        class="ghost"
        data-tip="Keep this checklist, but leave it out of the week"
        on.click={put_away(true)}
      >
        <Icon name={icons.archive}/>"Put away"
      </button>
    }
    <button class="ghost" on.click={event_dialog.open(event)}>
      <Icon name={icons.pencil}/>"Change event"
    </button>
    <button on.click={task_dialog.open_one_off(event)}>
      <Icon name={icons.plus}/>"Add a one-off task"
    </button>
  </div>
}

view TaskRow(event: Event, line: Line, span: Span) {
  live row = line.row

  <li class="task {@row.status().name}" style.--depth={line.depth}>
    <div class="about">
      <Tick series={store.series} event={event} row={@row} label={@row.task.title}/>
      <div>
        <Title series={store.series} event_id={event.id} row={@row} label={@row.task.title}/>
        <div class="remarks">
          if @row.mark.date_by_hand is none {
            <span class="remark">
              if @row.mark.is_ticked() {
                "Done"
              } else {
                {words.timing(store.series.outline, @row.task)}
              }
            </span>
          }
          if checklist.lost_parent(store.series.outline, event, @row.task.id) is some(parent) {
            <span class="remark">"Was under “{parent.title}”"</span>
          }
          <Remarks series={store.series} event_id={event.id} row={@row}/>
        </div>
      </div>
    </div>
    <Stamp row={@row}/>
    <Thread
      line={line}
      span={span}
      event_day={event.day}
      is_overdue={@row.is_overdue(store.today)}
    />
  </li>
}
