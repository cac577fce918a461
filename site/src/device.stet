// The date and the random ids that the rules are given, since they can't get their own.
import locale
import uuid
import ./rules/days { Day }

pub fn read_today() -> Day {
  date = locale.local_date(Clock.now()) else panic("the device's own time zone is always known")
  date.day_number()
}

pub fn new_id() -> Text { "{uuid.v4(Random.bytes(16))}" }
