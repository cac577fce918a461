// Each event has a color, which follows it from screen to screen.
import ../rules/outline { EventId }

// style.css has this many, as the classes `tint-0` and up.
const count = 6

pub fn of(event: EventId) -> Int { event % count }
