// A page test's clock starts on Monday, March 1, 2027. `sample_series` is closed on Sundays, and
// on Monday the 8th. These deadlines were worked out by hand:
//
//                        Ada, Mar 18           Bo, Mar 25
//     Publicity (10)     Mar 6, from the 8th   Mar 15
//       Posters (3)      Mar 3                 Mar 12
//         Design (5)     Feb 26                Mar 6, from the 7th
//     Chairs (0)         Mar 18                Mar 25
import json
import test_tabs { BrowserTab, css, open_tab }
import ../example
import ../rules/closed_days { Closure }
import ../rules/helpers { day, today }
import ../rules/library { Library }
import ../rules/outline { Lead }
import ../rules/series { Series }

pub const week = "/"
pub const master = "/?show=master"
pub const dates = "/?show=dates"
pub const ada = "/?show=checklists&event=0"
pub const bo = "/?show=checklists&event=1"

pub fn sample_series() -> Series {
  var series = Series("Evenings")
  series.closed.close_weekday(7)
  stocktake = day("2027-03-08")
  series.closed.add_closure(Closure { first: stocktake, last: stocktake, reason: "Stocktake" })
  publicity = series.change_master(:add(none, "Publicity", 10, today))
  posters = series.change_master(:add(publicity, "Posters", 3, today))
  _ = series.change_master(:add(posters, "Design", 5, today))
  _ = series.change_master(:add(none, "Chairs", 0, today))
  _ = series.add_event(day("2027-03-18"), "Ada")
  _ = series.add_event(day("2027-03-25"), "Bo")
  series
}

// Another series, with no closed day. Ada is on March 18 and Bo on April 15, and each task hangs
// from the event.
pub fn plain(tasks: [(Str, Lead)]) -> Series {
  var series = Series("Evenings")
  for (title, lead) in tasks { _ = series.change_master(:add(none, title, lead, today)) }
  _ = series.add_event(day("2027-03-18"), "Ada")
  _ = series.add_event(day("2027-04-15"), "Bo")
  series
}

pub fn open_library(library: Library, address: Str, browser: Str = "tab") -> BrowserTab {
  tab = open_tab(week, browser: browser)
  tab.store(:unsent, "library", json.encode(library))
  tab.close()
  open_tab(address, browser: browser)
}

pub fn open_with(series: Series, address: Str, browser: Str = "tab") -> BrowserTab {
  open_library(Library(series), address, browser: browser)
}

pub fn saved_text(tab: BrowserTab) -> Text {
  tab.stored(:unsent, "library") else panic("not saved")
}

pub fn saved_library(tab: BrowserTab) -> Library {
  json.try_decode<Library>(saved_text(tab)) else panic("unreadable")
}

// Returns what the page saves for a library of just this series.
pub fn as_saved(series: Series) -> Text { json.encode(Library(series)) }

pub fn open_sample(address: Str) -> BrowserTab { open_with(sample_series(), address) }

// Stands in for another tab, by saving as that would. A tab that's frozen doesn't hear of it.
pub fn save_elsewhere(tab: BrowserTab, text: Str, is_heard: Bool = true) {
  tab.store(:unsent, "library", text, is_heard: is_heard)
}

pub fn open_two_series(address: Str) -> BrowserTab { open_library(helpers.two_series(), address) }

// Opens two tabs on Ada's checklist, in a library of just the first of `helpers.two_series`.
pub fn open_ada_twice() -> (BrowserTab, BrowserTab) {
  (open_with(helpers.two_series().first(), ada), open_tab(ada))
}

pub fn open_series(tab: BrowserTab, name: Str) {
  tab.click("Open series")
  tab.click(css(".series-choices [role=option]", text: name))
}

pub fn choose(tab: BrowserTab, item: Str) {
  tab.click("More")
  tab.click(item)
}

pub fn restore(tab: BrowserTab, contents: [u8]) {
  tab.add_file("backup.json", "application/json", contents)
  choose(tab, "Restore a backup…")
  tab.drop_files(css(".drop-zone"), ["backup.json"])
}

pub fn add_from(tab: BrowserTab, contents: Str) {
  tab.add_file("backup.json", "application/json", contents.bytes)
  choose(tab, "Add from a backup…")
  tab.drop_files(css(".drop-zone"), ["backup.json"])
}

pub fn delete_series(tab: BrowserTab) {
  choose(tab, "Delete the series…")
  tab.click("Delete")
}

pub fn titles(tab: BrowserTab) -> List<Text> { tab.texts(css(".task .title")) }

pub fn stamps(tab: BrowserTab) -> List<Text> { tab.texts(css(".task .stamp")) }

pub fn set_date(tab: BrowserTab, title: Str, date: Str) {
  tab.click("Change {title}")
  tab.type("Date", date)
  tab.click("Save")
}

pub fn add_event(tab: BrowserTab, name: Str, date: Str) {
  tab.click("Add events")
  tab.type("Name", name)
  tab.type("Date", date)
  tab.click("Add")
}

pub fn add_one_off(tab: BrowserTab, title: Str, days_before: Int, parent: Str = "") {
  tab.click("Add a one-off task")
  tab.type("Task", title)
  tab.type("Days", "{days_before}")
  if not parent.is_empty() { tab.type("Hangs from", parent) }
  tab.click("Save")
}

pub fn add_closure(
  tab: BrowserTab,
  first: Str,
  last: Str = "",
  reason: Str = "",
  is_yearly: Bool = false,
) {
  tab.click("Dates")
  tab.click("Add a closure")
  expect not tab.is_checked("Every year")
  tab.type("First day", first)
  tab.type("Last day, if it's more than one", last)
  tab.type("Reason", reason)
  if is_yearly { tab.click("Every year") }
  tab.click("Add")
}

pub fn problems(tab: BrowserTab) -> List<Text> { tab.texts(css("dialog .alert")) }

pub fn edit_in_master(tab: BrowserTab, title: Str) {
  tab.visit(master)
  tab.click(css(".outline .title", text: title))
}

pub fn remove_from_master(tab: BrowserTab, title: Str) {
  edit_in_master(tab, title)
  tab.click("Remove")
}

pub fn add_to_master(tab: BrowserTab, title: Str, lead: Lead, parent: Str = "") {
  tab.visit(master)
  tab.click("Add a task")
  tab.type("Task", title)
  tab.type("Days", "{lead.abs()}")
  if lead < 0 { tab.type("Before or after", "after") }
  if not parent.is_empty() { tab.type("Hangs from", parent) }
  tab.click("Save")
}

// Eight copies of the example, with long names, and so with their events on the same dates.
pub fn crowded() -> Library {
  var library = Library(Series("Supercalifragilisticexpialidocious".repeat(3), id: "0"))
  for age in 1..8 {
    library.start("{age}", "Saturday morning story time and rhymes for children aged {age}")
  }

  for id in library.series.keys() {
    library.change(id, today, "", it => {
      name = copy it.name
      it = example.around(today, id)
      it.name = name
    })
  }

  library
}
