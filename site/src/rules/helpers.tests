import time
import ./days { ChosenDay }

// Reads a date such as "2027-01-21".
pub fn day(text: Str) -> ChosenDay { days.chosen(time.Date.parse(text)) else panic("not a date") }
