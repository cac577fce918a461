import time
import ./days { ChosenDay }

// This is Monday, March 1, 2027, as it is in a page test.
pub const today = 20_878

// Reads a date such as "2027-01-21".
pub fn day(text: Str) -> ChosenDay { days.chosen(time.Date.parse(text)) else panic("not a date") }
