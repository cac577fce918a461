import test_tabs { css }
import ../rules/series { Series }
import ./fixture { ada, bo, open_sample, open_with, stamps, titles }

with test_tabs

test "each event has its own dates, and says why one has moved" {
  tab = open_sample(ada)
  expect titles(tab) == ["Publicity", "Posters", "Design", "Chairs"]
  expect stamps(tab) == ["Sat Mar 6", "Wed Mar 3", "Fri Feb 26", "Thu Mar 18"]
  expect tab.texts(css(".remark.moved")) == ["Moved from Mon Mar 8: Stocktake"]
  expect tab.texts(css(".remark.late")) == ["3 days late"]
  expect tab.is_visible("3 days before “Publicity”") and tab.is_visible("Same day as the event")

  tab.click(css(".event-card.tint-1"))
  expect stamps(tab) == ["Mon Mar 15", "Fri Mar 12", "Sat Mar 6", "Thu Mar 25"]
  expect tab.texts(css(".remark.moved")) == ["Moved from Sun Mar 7: closed"]
}

test "a tick belongs to one event, counts on its card and outlasts a reload" {
  tab = open_sample(ada)
  expect tab.texts(css(".event-card b")) == ["In 17 days", "In 24 days"]
  expect tab.texts(css(".event-card small span")) == ["0 of 4 done", "1 late", "0 of 4 done"]
  tab.click("Design")
  tab.reload()
  expect tab.is_checked("Design")
  expect tab.texts(css(".event-card small span")) == ["1 of 4 done", "0 of 4 done"]
  tab.visit(bo)
  expect not tab.is_checked("Design")
}

test "a link to an event that has gone shows the next one" {
  expect open_sample("/?show=checklists&event=9").texts(css("h1")) == ["Ada"]
}

test "a series with no events says so" {
  expect open_with(Series("New"), ada).is_visible("No events yet")
}

test "the timeline puts each bead on its deadline, and shades the closed days" {
  // The drawing has the 25 days from February 24 to March 20, so each is 4% wide.
  tab = open_sample(ada)
  for row, (bead, parent) in [("42%", "90%"), ("30%", "42%"), ("10%", "30%"), ("90%", "90%")] {
    expect tab.attribute(css(".task:nth-child({row + 1}) .bead"), "cx") == bead
    expect tab.attribute(css(".task:nth-child({row + 1}) .arm"), "x1") == parent
    expect tab.attribute(css(".task:nth-child({row + 1}) line[y1='0'][y2='50%']"), "x1") == parent
  }

  expect tab.attribute(css(".landing"), "cx") == "50%"
  expect tab.texts(css(".scale span")) == ["Feb 25", "Mar 4", "Mar 11", "Mar 18"]
  expect tab.count(css(".backdrop .closed")) == 4
  expect tab.attribute(css(".backdrop .today"), "style") == "left: 22%;"
}

test "an unfinished task says what it was under, just while that's off the checklist" {
  var series = fixture.plain([("Publicity", 10)])
  _ = series.add_one_off(0, 0, "Banner", 1)
  series.tick(0, 0)
  _ = series.change_master(:remove(0))
  tab = open_with(series, ada)
  expect not tab.is_visible("Was under “Publicity”")
  tab.click("Publicity")
  expect titles(tab) == ["Banner"] and tab.is_visible("Was under “Publicity”")
  fixture.set_date(tab, "Banner", "2027-03-10")
  expect tab.is_visible("Was under “Publicity”")
}
