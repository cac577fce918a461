// A few months at a glance, with a dot for each deadline and a menu on each day.
import icons { Icon }
import locale
import time { YearMonth }
import widgets/menus
import ../rules/agenda { Item }
import ../rules/closed_days { Closure }
import ../rules/days { ChosenDay, Day }
import ../store
import ../words
import ./addresses
import ./closed_days_panel
import ./event_dialog
import ./tints

const months_shown = 4
const max_dots = 4

pub view Calendar() {
  var offset = 0
  live present = days.to_date(store.today).year_month()

  <article class="sheet">
    <header>
      <hgroup>
        <h1>"Dates"</h1>
        <p>"Each dot is a deadline. Click a day to close it, or to hold an event on it."</p>
      </hgroup>
      <div class="row tools">
        <button class="icon" aria-label="Earlier months" on.click={@offset -= 2}>
          <Icon name={icons.chevron_left}/>
        </button>
        <button class="icon" aria-label="Later months" on.click={@offset += 2}>
          <Icon name={icons.chevron_right}/>
        </button>
      </div>
    </header>
    <div class="months">
      for number in @offset..(@offset + months_shown) {
        if @present.plus_months(number) is some(month) { <Month month={month}/> }
      }
    </div>
  </article>
}

view Month(month: YearMonth) {
  live first = Int(month.first_day().day_number())
  live last = Int(month.last_day().day_number())
  live corner = days.start_of_week(@first, locale.first_weekday())
  live items = store.items.filter(item => @first <= item.row.due <= @last)

  <div class="month">
    <h2>{locale.date(month.first_day(), :month_and_year)}</h2>
    for day in @corner..(@corner + 7) {
      <small aria-hidden="true">{locale.weekday_name(days.weekday(day), short: true)}</small>
    }
    for day in @corner..=@last {
      <div class="cell">
        if day >= @first and ChosenDay.of(day) is some(chosen) {
          <DayButton day={chosen} items={@items.filter(item => item.row.due == day)}/>
        }
      </div>
    }
  </div>
}

fn describe(day: Day, items: [Item]) -> Text {
  var parts: List<Text> = [words.short_date(day)]
  if store.series.event_on(day) is some(event) { parts.push(words.event_name(event)) }
  if store.library.closed.is_closed(day) {
    parts.push(words.closed_because(store.library.closed, day))
  }

  if not items.is_empty() { parts.push(items.size.with_noun("deadline", "deadlines")) }
  parts.join(" · ")
}

view DayButton(day: ChosenDay, items: [Item]) {
  live event = store.series.event_on(day)

  <menus.Menu
    class="plain day tint-{tints.of(@event?.id else 0)}"
    class.closed={store.library.closed.is_closed(day)}
    class.night={@event is not none}
    class.today={day == store.today}
    aria-label={describe(day, items)}
    data-tip={describe(day, items)}
  >
    view label() {
      <span>"{days.to_date(day).day}"</span>
      <span class="dots">
        for at in 0..min(items.size, max_dots) {
          <i
            class="tint-{tints.of(items[at].event)}"
            class.done={items[at].row.mark.is_ticked()}
          ></i>
        }
      </span>
    }
    <DayChoices day={day}/>
  </menus.Menu>
}

view DayChoices(day: ChosenDay) {
  fn close_day() {
    closure = Closure { first: day, last: day }
    store.change_closed_days(closed => closed.add_closure(closure))
  }

  if store.library.closed.closure_on(day) is some(closure) {
    <menus.MenuItem on.click={closed_days_panel.reopen(closure)}>
      {words.reopen_label(closure)}
    </menus.MenuItem>
  } else if not store.library.closed.is_closed(day) {
    <menus.MenuItem on.click={close_day()}>"Close this day"</menus.MenuItem>
  }
  <menus.MenuItem on.click={closed_days_panel.add_closure_from(day)}>
    "Close from this day…"
  </menus.MenuItem>
  if store.series.event_on(day) is some(event) {
    <menus.MenuLink href={addresses.checklist(store.series.id, event.id)}>
      "Open the checklist"
    </menus.MenuLink>
    <menus.MenuItem on.click={event_dialog.open(event)}>"Change the event…"</menus.MenuItem>
  } else {
    <menus.MenuItem on.click={event_dialog.open_new_on(day)}>"Add an event…"</menus.MenuItem>
  }
}
