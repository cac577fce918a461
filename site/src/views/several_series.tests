// These start from the two series in rules/helpers.tests.
import test_tabs { BrowserTab, css, open_tab }
import ./fixture { choose, dates, open_series, open_two_series, stamps, titles, week }

with test_tabs

const ada = "/?show=checklists&series=evenings&event=0"
const bears = "/?show=checklists&series=story-time&event=0"

fn heading(tab: BrowserTab) -> List<Text> {
  tab.texts(css(".sheet > header :is(.series-name, h1)"))
}

test "Checklists, Master and Dates show the open series" {
  tab = open_two_series(ada)
  open_series(tab, "Story time")
  expect heading(tab) == ["Story time", "Bears"] and stamps(tab) == ["Thu Mar 4"]
  tab.click("Dates")
  expect tab.texts(css(".events a")) == ["Bears"] and tab.texts(css(".day:has(i)")) == ["4"]
  tab.click("Master")
  expect tab.texts(css(".outline .title")) == ["Posters"]
  open_series(tab, "Evenings")
  expect tab.texts(css(".outline .title")) == ["Publicity", "Posters"] and tab.is_disabled("Undo")
}

test "each tab has its own open series, which outlasts a reload" {
  (tab, other) = (open_two_series(dates), open_tab(dates))
  open_series(tab, "Story time")
  for each in [tab, other] { each.reload() }
  expect tab.title() == "Dates · Story time" and other.title() == "Dates · Evenings"
}

test "a link to a checklist opens its series, and so does going Back to one" {
  tab = open_two_series(bears)
  tab.click("Dates")
  expect tab.title() == "Dates · Story time"
  open_series(tab, "Evenings")
  tab.back()
  expect heading(tab) == ["Story time", "Bears"]
}

test "a link to a series that has gone says so" {
  tab = open_two_series("/?show=checklists&series=films&event=0")
  expect tab.is_visible("That series is no longer there.") and tab.address() == ada
}

test "closing a day moves the deadlines of every series, but not a tick or an event" {
  tab = open_two_series(bears)
  is_ticked = each(false, true)
  if is_ticked { tab.click("Posters") }
  tab.click("Dates")
  tab.click("Closed every Thursday")
  tab.click("Checklists")
  expect stamps(tab) == [if is_ticked { "Thu Mar 4" } else { "Wed Mar 3" }]
  open_series(tab, "Evenings")
  expect stamps(tab) == ["Wed Mar 3", "Mon Mar 1"]
  expect tab.is_visible("Thursday, March 18, 2027 · In 17 days")
}

test "a series can't be renamed to another's name" {
  tab = open_two_series(ada)
  choose(tab, "Rename the series…")
  tab.type("Name", " story TIME ")
  tab.click("Save")
  expect tab.is_visible("There's already a series called “Story time”.") and tab.is_disabled("Undo")
}

test "two tabs that are opened on a first visit have the same example" {
  (tab, other) = (open_tab(week), open_tab(week))
  tab.click("Change Order signing copies, for Mara Okafor")
  tab.type("Note", "Ten")
  other.click("Hide this note")
  tab.click("Save")
  expect other.is_visible("Ten") and tab.count(css(".lost")) == 0
}
