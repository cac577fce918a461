// The combined list: what every event needs in one week.
import icons { Icon }
import locale
import ../rules/agenda { Item }
import ../rules/days { Day }
import ../store
import ../words
import ./addresses
import ./event_cards { EventCards }
import ./task_parts { Remarks, Stamp, Tick, Title }

// How many weeks from the present one.
pub type WeekOffset = Int where -9999 <= it <= 9999

pub view WeekScreen(offset: WeekOffset) {
  live first = days.start_of_week(store.today, locale.first_weekday()) + 7 * offset
  live week = agenda.week(store.items, @first, store.today)
  live active = store.events.filter(event => agenda.is_under_way(store.series, event, store.today))

  <EventCards events={@active}/>
  <article class="sheet">
    <header>
      <hgroup>
        <h1>{heading(offset)}</h1>
        <p class="summary">"{words.day_range(@first, @first + 6)} · {summary(@week)}"</p>
      </hgroup>
      <WeekLinks offset={offset}/>
    </header>
    if not @week.carried_over.is_empty() {
      <section class="day carried-over">
        <h2>"Overdue"</h2>
        <Items items={@week.carried_over} is_carried_over/>
      </section>
    }
    for day in @first..(@first + 7) {
      <DayList day={day} items={@week.due.filter(item => item.row.due == day)}/>
    }
  </article>
}

fn heading(offset: WeekOffset) -> Text {
  match offset {
    0 => "This week"
    1 => "Next week"
    -1 => "Last week"
    else => if offset > 0 { "In {offset} weeks" } else { "{-offset} weeks ago" }
  }
}

fn summary(week: agenda.Week) -> Text {
  listed = week.carried_over + week.due
  left = listed.count(item => item.row.status() == :open)
  if listed.is_empty() { return "Nothing due" }
  if left == 0 { "All done" } else { "{left.with_noun("task", "tasks")} to do" }
}

view WeekLinks(offset: WeekOffset) {
  <div class="row tools">
    if offset != 0 {
      <a class="button ghost" href="?show=week">"Today"</a>
    }
    <a class="button icon" aria-label="Earlier week" href="?show=week&week={offset - 1}">
      <Icon name={icons.chevron_left}/>
    </a>
    <a class="button icon" aria-label="Later week" href="?show=week&week={offset + 1}">
      <Icon name={icons.chevron_right}/>
    </a>
  </div>
}

view DayList(day: Day, items: [Item]) {
  live is_closed = store.library.closed.is_closed(day)
  live event = store.series.event_on(day)

  <section class="day" class.closed={@is_closed} class.today={day == store.today}>
    <h2>
      {words.short_date(day)}
      if day == store.today { " " <span class="badge primary">"Today"</span> }
    </h2>
    <div>
      if @event is some(night) {
        <a class="night tint-{night.id % 6}" href={addresses.checklist(store.series.id, night.id)}>
          <Icon name={icons.sparkles}/>
          {words.event_name(night)}
        </a>
      }
      if @is_closed {
        <p class="quiet">{words.closed_because(store.library.closed, day)}</p>
      } else if items.is_empty() and @event is none {
        <p class="quiet">"Nothing due"</p>
      }
      <Items items={items}/>
    </div>
  </section>
}

view Items(items: [Item], is_carried_over: Bool = false) {
  <ul tabindex="-1">
    for item in items key (item.event, item.row.task.id) {
      event = store.series.events.get(item.event) else continue
      (row, name) = (item.row, words.event_name(event))
      <li class="task {row.status().name} tint-{event.id % 6}">
        <div class="about">
          <Tick
            series={store.series}
            event={event}
            row={row}
            label="{row.task.title}, for {name}"
            ticked_notice={if is_carried_over { "Ticked “{row.task.title}”." } else { "" }}
          />
          <div>
            <Title series={store.series} event_id={event.id} row={row} label="{row.task.title}, for {name}"/>
            <div class="remarks">
              <a class="remark for" href={addresses.checklist(store.series.id, event.id)}>
                "{name}, {words.month_and_day(event.day)}"
              </a>
              if store.series.outline.parent_of(row.task.id) is some(parent) {
                <span class="remark">"Part of “{parent.title}”"</span>
              }
              <Remarks series={store.series} event_id={event.id} row={row}/>
            </div>
          </div>
        </div>
        if is_carried_over { <Stamp row={row}/> }
      </li>
    }
  </ul>
}
