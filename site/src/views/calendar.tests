import test_tabs { css }
import ./fixture { dates, open_sample }

with test_tabs

test "each month's days sit under their weekdays" {
  tab = open_sample(dates)
  expect tab.texts(css(".month h2")) == ["March 2027", "April 2027", "May 2027", "June 2027"]

  // March 1 is a Monday and April 1 a Thursday, in weeks that begin on Sunday.
  expect tab.count(css(".month:nth-child(1) .cell")) == 1 + 31
  expect tab.count(css(".month:nth-child(2) .cell")) == 4 + 30
  expect tab.texts(css(".month:nth-child(1) .closed")) == ["7", "8", "14", "21", "28"]
  expect tab.texts(css(".day.night")) == ["18", "25"]
  tab.click("Earlier months")
  expect tab.texts(css(".day:has(i)")) == ["26", "3", "6", "12", "15", "18", "25"]
}

test "closing a day moves its dots, and reopening it brings them back" {
  tab = open_sample(dates)
  tab.click("Sat Mar 6 · 2 deadlines")
  tab.click("Close this day")
  expect tab.texts(css(".day:has(i)")) == ["2", "5", "12", "15", "18", "25"]
  tab.click("Sat Mar 6 · Closed")
  tab.click(css("[role=menuitem]", text: "Reopen Mar 6"))
  expect tab.texts(css(".day:has(i)")) == ["3", "6", "12", "15", "18", "25"]
}

test "an event can be added on the day that's clicked" {
  tab = open_sample(dates)
  tab.click("Thu Apr 22")
  tab.click("Add an event…")
  tab.type("Name", "Cy")
  tab.click("Add")
  expect tab.is_visible("Thu Apr 22 · Cy · 1 deadline")
}
