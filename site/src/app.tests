import test_tabs { css, open_tab }
import ./views/fixture { ada, dates, master, open_sample, open_with, week }

with test_tabs

test "every screen fits a phone, even with long names" {
  set_time_limit(120s)
  var series = fixture.sample_series()
  long = "Supercalifragilisticexpialidocious".repeat(3)
  series.name = long
  series.revise_event(0, series.events_by_date()[0].day, long)
  _ = series.change_master(:revise(1, long, 3))
  tab = open_with(series, week)
  tab.resize(360, 740)
  for address in [week, ada, master, dates] {
    tab.visit(address)
    expect not tab.overflows_horizontally(css("html"))
  }
}

test "another screen opens at its top, and Back returns" {
  tab = open_tab(master)
  tab.resize(900, 400)
  tab.scroll_by(css("html"), 0.0, 500.0)
  expect tab.bounding_box(css(".welcome")).y < 0.0
  tab.click("Week")
  expect tab.bounding_box(css(".welcome")).y > 0.0
  tab.back()
  expect tab.texts(css("h1")) == ["Master outline"]
}

fn wander(address: Str) { open_sample(address).run_random_steps(60) }

test "clicking and typing at random from the week breaks nothing" {
  set_time_limit(120s)
  wander(week)
}

test "clicking and typing at random from a checklist breaks nothing" {
  set_time_limit(120s)
  wander(ada)
}

test "clicking and typing at random from the master breaks nothing" {
  set_time_limit(120s)
  wander(master)
}

test "clicking and typing at random from the dates breaks nothing" {
  set_time_limit(120s)
  wander(dates)
}

test "every screen and form fits a phone, with eight series and long names" {
  set_time_limit(120s)
  tab = fixture.open_library(fixture.crowded(), week)
  tab.resize(360, 740)
  for address in [week, "/?week=2", "/?only=0", "/?only=3", ada, master, dates] {
    tab.visit(address)
    expect not tab.overflows_horizontally(css("html"))
  }

  tab.click("Open series")
  choices = tab.bounding_box(css(".series-choices"))
  expect choices.x >= 0.0 and choices.x + choices.width <= 360.0
  expect not tab.overflows_horizontally(css(".series-choices, .series-choices > *"))
  tab.press("escape")
  for item in ["Start a new series…", "Delete the series…", "Add from a backup…"] {
    fixture.choose(tab, item)
    expect not tab.overflows_horizontally(css("dialog"))
    tab.click("Cancel")
  }

  tab.click("Add events")
  tab.type("Date", "2027-03-18")
  expect tab.count(css(".shared li")) == 7 and not tab.overflows_horizontally(css("dialog"))
}

test "clicking and typing at random among several series breaks nothing" {
  set_time_limit(120s)
  fixture.open_two_series(week).run_random_steps(60)
}
