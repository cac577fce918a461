// Draws the timeline beside a list of tasks.
import ../rules/days { Day }
import ../rules/timeline { Line, Span }
import ../store

// Over a longer span, a day is too thin to shade.
const max_shaded_days = 200

pub view Scale(span: Span, event_day: Day, label: view(Day)) {
  <div class="scale" aria-hidden="true">
    for day in span.labels(event_day) {
      <span class.event={day == event_day} style.left="{span.percent(day)}%">label(day)</span>
    }
  </div>
}

// The closed days and today, which are drawn once, behind all the rows.
pub view Backdrop(span: Span) {
  <div class="backdrop" aria-hidden="true">
    if span.day_count() <= max_shaded_days {
      for day in span.first..=span.last if store.library.closed.is_closed(day) {
        <span
          class="closed"
          style.left="{span.percent(day)}%"
          style.width="{span.day_percent()}%"
        ></span>
      }
    }
    if span.covers(store.today) {
      <span class="today" style.left="{span.percent(store.today)}%"><b>"Today"</b></span>
    }
  </div>
}

// One task's part of the mobile. The threads join up with those of the rows above and below.
pub view Thread(line: Line, span: Span, event_day: Day, is_overdue: Bool = false) {
  live row = line.row
  live x = span.percent(@row.due)
  live from = span.percent(line.hangs_from)
  live night = span.percent(event_day)

  <div class="thread" aria-hidden="true">
    <svg
      class={@row.status().name}
      class.overdue={is_overdue}
      class.by-hand={@row.mark.date_by_hand is not none}
    >
      for day in line.passing {
        <line x1="{span.percent(day)}%" x2="{span.percent(day)}%" y1="0" y2="100%"/>
      }
      <line x1="{@from}%" x2="{@from}%" y1="0" y2="50%"/>
      if line.has_children { <line x1="{@x}%" x2="{@x}%" y1="50%" y2="100%"/> }
      <line class="night" x1="{@night}%" x2="{@night}%" y1="0" y2="100%"/>
      <line class="arm" x1="{@from}%" x2="{@x}%" y1="50%" y2="50%"/>
      if @row.is_calculated() and @row.due != @row.landing() and span.covers(@row.landing()) {
        <circle class="landing" cx="{span.percent(@row.landing())}%" cy="50%" r="2.5"/>
      }
      <circle class="bead" cx="{@x}%" cy="50%" r="5.5"/>
    </svg>
  </div>
}
