// The files that the page gives out. Each has the library as it's saved now.
import browser
import json
import ../rules/calendar_file
import ../rules/days
import ../store

pub fn backup() {
  name = "countdown-backup-{days.to_date(store.today)}.json"
  Files.download(File([json.encode(store.newest())], name))
}

pub fn calendar() {
  Files.download(File([calendar_file.write(store.newest(), Clock.now())], "countdown.ics"))
}
