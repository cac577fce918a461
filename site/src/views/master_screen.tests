import test_tabs { BrowserTab, css }
import ./fixture { ada, master, open_evenings, stamps }

with test_tabs

fn outline_of(tab: BrowserTab) -> List<Text> { tab.texts(css(".outline .words")) }

test "the master gives each task's timing, and its distance from the event" {
  tab = open_evenings(master)
  expect outline_of(tab) == [
    "Publicity 10 days before the event",
    "Posters 3 days before “Publicity”",
    "Design 5 days before “Posters”",
    "Chairs Same day as the event",
  ]
  expect tab.texts(css(".stamp")) == ["10 days out", "13 days out", "18 days out", "On the day"]
  expect tab.texts(css(".scale span")) == ["−2 wk", "−1 wk", "Event"]
}

test "a task that's dragged onto another counts from it, in every event" {
  tab = open_evenings(master)
  tab.drag(
    css(".title", text: "Posters"),
    css(".words:has(.title)", text: "Chairs Same day as the event"),
  )
  expect tab.texts(css(".stamp")) == ["10 days out", "On the day", "3 days out", "8 days out"]
  tab.visit(ada)
  expect stamps(tab) == ["Sat Mar 6", "Thu Mar 18", "Mon Mar 15", "Wed Mar 10"]
}

test "the keys move a task too" {
  tab = open_evenings(master)
  tab.press_in(css(".outline"), "end")
  tab.press("alt+shift+up")
  expect tab.texts(css(".title")) == ["Chairs", "Publicity", "Posters", "Design"]
}

test "a branch stays folded, until a subtask is added to it" {
  tab = open_evenings(master)
  tab.press_in(css(".outline"), "left")
  expect tab.texts(css(".outline .title")) == ["Publicity", "Chairs"]
  tab.click("Add a subtask to Publicity")
  tab.type("Task", "Press")
  tab.click("Save")
  expect tab.texts(css(".outline .title")) == ["Publicity", "Posters", "Design", "Press", "Chairs"]
}
