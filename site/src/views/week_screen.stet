// The combined list: what every event of every series needs in one week.
import icons { Icon }
import locale
import router
import ../rules/agenda { Item, Occasion }
import ../rules/days { Day }
import ../rules/series { SeriesId }
import ../store
import ../words
import ./addresses
import ./event_cards { EventCards }
import ./task_parts { Remarks, Stamp, Tick, Title }
import ./tints

// How many weeks from the present one.
pub type WeekOffset = Int where -9999 <= it <= 9999

// `only` is the series that the week is narrowed to.
pub view WeekScreen(offset: WeekOffset, only: SeriesId?) {
  live first = days.start_of_week(store.today, locale.first_weekday()) + 7 * offset
  live has_several = store.library.series.size > 1
  live narrowed = if @has_several { store.find(only) } else { none }
  live items = if @narrowed is some(series) {
    agenda.all_items(series)
  } else {
    agenda.combined_items(store.library)
  }

  live occasions = store.occasions.filter(it => @narrowed is none or only == it.series)
  live week = agenda.week(@items, @first, store.today)
  live active = @occasions.filter(it => {
    store.library.series.get(it.series) is some(series)
      and agenda.is_under_way(series, it.event, store.today)
  })

  if only is some(id) and not store.library.series.has(id) {
    <p class="alert" role="status">
      "The series that this week was narrowed to is no longer there, so it shows all that's left."
    </p>
  }
  if @has_several { <Narrowing offset={offset} only={@narrowed?.id}/> }
  <EventCards occasions={@active} home={@narrowed else store.series}/>
  <article class="sheet">
    <header>
      <hgroup>
        <h1>
          {heading(offset)}
          if @narrowed is some(series) { " " <span class="only">{series.name}</span> }
        </h1>
        <p class="summary">"{words.day_range(@first, @first + 6)} · {summary(@week)}"</p>
      </hgroup>
      <WeekLinks offset={offset} only={@narrowed?.id}/>
    </header>
    if not @week.carried_over.is_empty() {
      <section class="day carried-over">
        <h2>"Overdue"</h2>
        <Items items={@week.carried_over} is_carried_over/>
      </section>
    }
    for day in @first..(@first + 7) {
      <DayList
        day={day}
        occasions={@occasions.filter(it => it.event.day == day)}
        items={@week.due.filter(item => item.row.due == day)}
      />
    }
  </article>
}

fn heading(offset: WeekOffset) -> Text {
  match offset {
    0 => "This week"
    1 => "Next week"
    -1 => "Last week"
    else => if offset > 0 { "In {offset} weeks" } else { "{-offset} weeks ago" }
  }
}

fn summary(week: agenda.Week) -> Text {
  listed = week.carried_over + week.due
  left = listed.count(item => item.row.status() == :open)
  if listed.is_empty() { return "Nothing due" }
  if left == 0 { "All done" } else { "{left.with_noun("task", "tasks")} to do" }
}

view Narrowing(offset: WeekOffset, only: SeriesId?) {
  fn narrow(id: SeriesId) {
    router.step(addresses.week(offset, if id.is_empty() { none } else { id }))
  }

  <label class="narrowing">
    "Show"
    <select value={only else ""} on.change={narrow(value)}>
      <option value="">"All series"</option>
      for id, series in store.library.series { <option value={id}>{series.name}</option> }
    </select>
  </label>
}

view WeekLinks(offset: WeekOffset, only: SeriesId?) {
  <div class="row tools">
    if offset != 0 {
      <a class="button ghost" href={addresses.week(0, only)}>"Today"</a>
    }
    <a class="button icon" aria-label="Earlier week" href={addresses.week(offset - 1, only)}>
      <Icon name={icons.chevron_left}/>
    </a>
    <a class="button icon" aria-label="Later week" href={addresses.week(offset + 1, only)}>
      <Icon name={icons.chevron_right}/>
    </a>
  </div>
}

view DayList(day: Day, occasions: [Occasion], items: [Item]) {
  live is_closed = store.library.closed.is_closed(day)

  <section class="day" class.closed={@is_closed} class.today={day == store.today}>
    <h2>
      {words.short_date(day)}
      if day == store.today { " " <span class="badge primary">"Today"</span> }
    </h2>
    <div>
      for occasion in occasions key occasion.series {
        series = store.library.series.get(occasion.series) else continue
        night = occasion.event
        <a class="night tint-{tints.of(night.id)}" href={addresses.checklist(series.id, night.id)}>
          <Icon name={icons.sparkles}/>
          <span>
            {words.event_name(night)}
            if store.name_if_needed(series) is some(name) { " " <small>{name}</small> }
          </span>
        </a>
      }
      if @is_closed {
        <p class="quiet">{words.closed_because(store.library.closed, day)}</p>
      } else if items.is_empty() and occasions.is_empty() {
        <p class="quiet">"Nothing due"</p>
      }
      <Items items={items}/>
    </div>
  </section>
}

view Items(items: [Item], is_carried_over: Bool = false) {
  <ul tabindex="-1">
    for item in items key (item.series, item.event, item.row.task.id) {
      series = store.library.series.get(item.series) else continue
      event = series.events.get(item.event) else continue
      (row, series_name) = (item.row, store.name_if_needed(series))
      label = "{row.task.title}, for {words.event_of(event, series_name)}"
      <li class="task {row.status().name} tint-{tints.of(event.id)}">
        <div class="about">
          <Tick
            series={series}
            event={event}
            row={row}
            label={label}
            ticked_notice={if is_carried_over { "Ticked “{row.task.title}”." } else { "" }}
          />
          <div>
            <Title series={series} event_id={event.id} row={row} label={label}/>
            <div class="remarks">
              <a class="remark for" href={addresses.checklist(series.id, event.id)}>
                {words.dated_event_name(event)}
              </a>
              if series_name is some(name) { <span class="remark of">{name}</span> }
              if series.outline.parent_of(row.task.id) is some(parent) {
                <span class="remark">"Part of “{parent.title}”"</span>
              }
              <Remarks series={series} event_id={event.id} row={row}/>
            </div>
          </div>
        </div>
        if is_carried_over { <Stamp row={row}/> }
      </li>
    }
  </ul>
}
