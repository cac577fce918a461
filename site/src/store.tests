import json
import test_tabs { TabStorageArea, css, open_tab }
import ./rules/helpers
import ./views/fixture { ada, open_sample, titles, week }

with test_tabs

test "changes can be undone and redone, by the buttons or the keys" {
  tab = open_sample(ada)
  expect tab.is_disabled("Undo") and tab.is_disabled("Redo")
  tab.click("Design")
  tab.click("Chairs")
  tab.click("Undo")
  expect tab.texts(css(".done .title")) == ["Design"]
  tab.press("ctrl+z")
  expect tab.count(css(".task.done")) == 0 and tab.is_disabled("Undo")
  tab.press("ctrl+shift+z")
  tab.reload()
  expect tab.texts(css(".done .title")) == ["Design"]
}

test "a task that leaves the overdue list can be brought back, until the next change" {
  tab = open_sample(week)
  tab.click("Design, for Ada")
  expect titles(tab).size == 3
  tab.click("Undo that")
  expect titles(tab).size == 4

  tab.click("Design, for Ada")
  expect tab.is_visible("Undo that")
  tab.click("Posters, for Ada")
  expect not tab.is_visible("Undo that")
}

test "two tabs keep each other's ticks, and neither can undo the other's" {
  first = open_sample(ada)
  second = open_tab(ada)
  first.click("Design")
  second.click("Posters")
  expect first.is_disabled("Undo")
  first.click("Chairs")
  first.click("Undo")
  for tab in [first, second] {
    expect tab.texts(css(".done .title")) == ["Posters", "Design"]
  }
}

test "a change that changes nothing doesn't offer to undo the one before it" {
  tab = open_sample(ada)
  tab.click("Design")
  tab.add_file("same.json", "application/json", (tab.stored(:unsent, "library") else "").bytes)
  tab.click("More")
  tab.click("Restore a backup…")
  tab.drop_files(css(".drop-zone"), ["same.json"])
  expect tab.is_visible("Restored “Evenings”.") and not tab.is_visible("Undo that")
}

test "ticks stay on the screen while they can't be saved, and are saved once they can be" {
  tab = open_sample(ada)
  tab.set_storage_full(true)
  tab.click("Design")
  tab.click("Posters")
  expect tab.texts(css(".done .title")) == ["Posters", "Design"]
  tab.set_storage_full(false)
  tab.click("Chairs")
  tab.reload()
  expect tab.texts(css(".done .title")) == ["Posters", "Design", "Chairs"]
}

test "a series that an earlier version saved is carried on" {
  area = each(TabStorageArea.local, TabStorageArea.unsent)
  earlier = json.encode(fixture.sample_series()).replace(`"id":"",`, "")
  tab = open_tab(week)
  tab.store(area, "series", earlier)
  tab.visit(ada)
  tab.click("Design")
  tab.reload()
  expect tab.texts(css("h1")) == ["Ada"] and tab.texts(css(".done .title")) == ["Design"]

  var ticked = fixture.sample_series()
  ticked.tick(0, 2)
  expect fixture.saved_library(tab) == Library(ticked) and tab.stored(area, "series") == earlier
}

test "if what an earlier version saved can't be read, the page says so and leaves it there" {
  area = each(TabStorageArea.local, TabStorageArea.unsent)
  tab = open_tab(ada)
  tab.store(area, "series", "nonsense")
  tab.reload()
  expect tab.has_text(css("main > .alert"), "can't be read")
  tab.click("Buy refreshments")
  expect tab.count(css("main > .alert")) == 0 and tab.stored(area, "series") == "nonsense"
}

test "Undo is one history, and says which series it changed if that isn't on the screen" {
  set_time_limit(120s)
  tab = fixture.open_two_series(week)
  tab.click("Posters, for Bears, of Story time")
  fixture.remove_from_master(tab, "Posters")
  tab.click("Checklists")
  expect titles(tab) == ["Publicity"]
  fixture.open_series(tab, "Story time")
  tab.click("Master")
  expect tab.texts(css(".outline .title")) == ["Posters"]

  tab.click("Undo")
  expect tab.is_visible("Undo changed “Evenings”.") and tab.title() == "Master · Story time"
  tab.click("Checklists")
  expect tab.is_checked("Posters")
  fixture.open_series(tab, "Evenings")
  expect titles(tab) == ["Publicity", "Posters"]
}

test "a week that's narrowed to another series doesn't show the open one" {
  tab = fixture.open_two_series(ada)
  tab.click("Posters")
  tab.click("Undo")
  expect tab.count(css(".toast")) == 0
  tab.click("Week")
  tab.type("Show", "Story time")
  tab.click("Redo")
  expect tab.is_visible("Redo changed “Evenings”.")
}

test "starting a series, deleting one and closing a day can all be undone" {
  set_time_limit(120s)
  tab = fixture.open_two_series(fixture.dates)
  tab.click("Closed every Friday")
  fixture.delete_series(tab)
  fixture.choose(tab, "Start a new series…")
  tab.click("Start")
  for notice in [
    "Undo removed “My events”.",
    "Undo brought back “Evenings”.",
    "Undo changed the closed days, for every series.",
  ] {
    tab.click("Undo")
    expect tab.is_visible(notice) and tab.title() == "Master · Story time"
  }

  saved = fixture.saved_library(tab)
  expect json.encode(saved) == json.encode(helpers.two_series())
}
