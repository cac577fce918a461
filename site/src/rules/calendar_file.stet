// Writes every series' events and unfinished tasks as an iCalendar file (RFC 5545).
import time
import ./days { Day }
import ./library { Library }
import ./series { Series }

const max_line_bytes = 75

// An entry's id stays the same from one export to the next, so a calendar can update it.
data Entry { id: Text, day: Day, summary: Text, note: Text = "" }

pub fn write(library: Library, now: Moment) -> Text {
  var lines: List<Text> = ["BEGIN:VCALENDAR", "VERSION:2.0", "PRODID:-//Countdown//EN"]
  for _, series in library.series {
    for entry in entries(series) { lines.append(lines_of(entry, now)) }
  }

  lines.push("END:VCALENDAR")
  lines.map(line => "{fold(line)}\r\n").join("")
}

fn entries(series: Series) -> List<Entry> {
  var found = List<Entry>()
  suffix: Text = if series.calendar_id.is_empty() { "" } else { "@{series.calendar_id}" }
  for event in series.events_by_date() {
    if event.is_put_away { continue }
    name: Text = if event.name.is_empty() { series.name } else { event.name }
    found.push(Entry { id: "{event.id}{suffix}", day: event.day, summary: name })
    for row in series.rows(event) {
      if row.status() != :open { continue }
      summary = "{row.task.title} ({name})"
      found.push(Entry {
        id: "{event.id}-{row.task.id}{suffix}",
        day: row.due,
        summary,
        note: row.mark.note,
      })
    }
  }

  found
}

fn lines_of(entry: Entry, now: Moment) -> List<Text> {
  clock = time.time_of_day(now)
  stamp = "{clock.hour.zero_pad(2)}{clock.minute.zero_pad(2)}{clock.second.zero_pad(2)}"
  [
    "BEGIN:VEVENT",
    "UID:countdown-{escape(entry.id)}",
    "DTSTAMP:{digits(time.date(now))}T{stamp}Z",
    "DTSTART;VALUE=DATE:{digits(days.to_date(entry.day))}",
    "SUMMARY:{escape(entry.summary)}",
    "DESCRIPTION:{escape(entry.note)}",
    "END:VEVENT",
  ]
}

fn digits(date: time.Date) -> Text { "{date}".replace("-", "") }

fn escape(text: Str) -> Text {
  var escaped = ""
  for char in text.chars {
    match char {
      '\\' | ';' | ',' => escaped.add("\\{char}")
      '\n' => escaped.add(`\n`)
      '\r' => {}
      '\t' => escaped.push_char(char)
      // The format has no way to write the other control characters.
      '\u{0}'..='\u{1f}' | '\u{7f}' => escaped.add(" ")
      else => escaped.push_char(char)
    }
  }

  escaped
}

// A long line goes on after a line break and a space.
fn fold(line: Str) -> Text {
  var folded = "", rest = line
  while rest.size >= max_line_bytes {
    part = rest.first_bytes(max_line_bytes - 1)
    folded.add("{part}\r\n ")
    rest = rest[part.size..]
  }

  folded + rest
}
