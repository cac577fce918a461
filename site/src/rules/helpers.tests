import time
import ./closed_days { Closure }
import ./days { ChosenDay }
import ./library { Library }
import ./series { Series }
import ./yearly { Yearly }

// This is Monday, March 1, 2027, as it is in a page test.
pub const today = 20_878

// Reads a date such as "2027-01-21".
pub fn day(text: Str) -> ChosenDay { days.chosen(time.Date.parse(text)) else panic("not a date") }

pub fn every_year(first: Str, last: Str, reason: Str = "") -> Yearly {
  Closure { first: day(first), last: day(last), reason }.every_year()
}

pub const evenings_id = "evenings"
pub const story_time_id = "story-time"

// No day is closed, and Evenings was started first. These deadlines were worked out by hand:
//
//     Evenings            Ada, Mar 18        Story time     Bears, Mar 5
//       Publicity (14)    Mar 4                Posters (1)  Mar 4
//         Posters (2)     Mar 2
pub fn two_series() -> Library {
  var library = Library(Series("Evenings", id: evenings_id))
  library.change(evenings_id, today, "", it => {
    publicity = it.change_master(:add(none, "Publicity", 14, today))
    _ = it.change_master(:add(publicity, "Posters", 2, today))
    _ = it.add_event(day("2027-03-18"), "Ada")
  })

  library.start(story_time_id, "Story time")
  library.change(story_time_id, today, "", it => {
    _ = it.change_master(:add(none, "Posters", 1, today))
    _ = it.add_event(day("2027-03-05"), "Bears")
  })

  library
}
