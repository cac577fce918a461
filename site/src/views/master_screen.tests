import test_tabs { BrowserTab, css }
import ../rules/helpers { today }
import ./fixture { ada, master, open_sample, open_with, stamps, titles }

with test_tabs

fn outline_of(tab: BrowserTab) -> List<Text> { tab.texts(css(".outline .words")) }

test "the master gives each task's timing, and its distance from the event" {
  tab = open_sample(master)
  expect outline_of(tab) == [
    "Publicity 10 days before the event",
    "Posters 3 days before “Publicity”",
    "Design 5 days before “Posters”",
    "Chairs Same day as the event",
  ]
  expect tab.texts(css(".stamp")) == ["10 days out", "13 days out", "18 days out", "On the day"]
  expect tab.texts(css(".scale span")) == ["−2 wk", "−1 wk", "Event"]
}

test "a task that's dragged onto another counts from it, in every event" {
  tab = open_sample(master)
  tab.drag(
    css(".title", text: "Posters"),
    css(".words:has(.title)", text: "Chairs Same day as the event"),
  )
  expect tab.texts(css(".stamp")) == ["10 days out", "On the day", "3 days out", "8 days out"]
  tab.visit(ada)
  expect stamps(tab) == ["Sat Mar 6", "Thu Mar 18", "Mon Mar 15", "Wed Mar 10"]
}

test "the keys move a task too" {
  tab = open_sample(master)
  tab.press_in(css(".outline"), "end")
  tab.press("alt+shift+up")
  expect tab.texts(css(".title")) == ["Chairs", "Publicity", "Posters", "Design"]
}

type Way = by_form | by_dragging | by_keys

test "a task that's moved beside a removed one of its name is listed once, with the tick" {
  set_time_limit(120s)
  (design, chairs) = (2, 3)
  var series = fixture.sample_series()
  _ = series.change_master(:move(design, chairs, none))
  series.tick(0, design)
  _ = series.change_master(:remove(design))
  _ = series.change_master(:add(none, "Design", 2, today))

  tab = open_with(series, master)
  match each(Way.by_form, Way.by_dragging, Way.by_keys) {
    :by_form => {
      tab.click(css(".outline .title", text: "Design"))
      tab.type("Hangs from", "Chairs")
      tab.click("Save")
    }
    :by_dragging => tab.drag(css(".title", text: "Design"), css(".title", text: "Chairs"))
    :by_keys => {
      tab.press_in(css(".outline"), "end")
      tab.press("alt+shift+right")
    }
  }

  tab.visit(ada)
  expect titles(tab) == ["Publicity", "Posters", "Chairs", "Design"]
  expect tab.is_checked("Design") and stamps(tab)[3] == "Sat Mar 13"
  expect not tab.is_visible("No longer in the master")
}

test "a branch stays folded, until a subtask is added to it" {
  tab = open_sample(master)
  tab.press_in(css(".outline"), "left")
  expect tab.texts(css(".outline .title")) == ["Publicity", "Chairs"]
  tab.click("Add a subtask to Publicity")
  tab.type("Task", "Press")
  tab.click("Save")
  expect tab.texts(css(".outline .title")) == ["Publicity", "Posters", "Design", "Press", "Chairs"]
}
