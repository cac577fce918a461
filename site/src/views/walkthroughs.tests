// Short stories that go through several screens. Today is Monday, March 1, 2027, and no day is
// closed at first.
import test_tabs { BrowserTab, css, open_tab }
import ../rules/helpers
import ../rules/series { Series }
import ./fixture { add_event, add_one_off, add_to_master, remove_from_master, stamps, titles }

with test_tabs

fn open_empty() -> BrowserTab { fixture.open_with(Series("Evenings"), "/?show=checklists") }

fn remarks(tab: BrowserTab, row: Int) -> List<Text> {
  tab.texts(css(".task:nth-child({row + 1}) .remark"))
}

test "README.md's first checklist has the dates that it shows" {
  set_time_limit(120s)
  tab = open_tab("/")
  tab.click("Start my own")
  tab.click("Start")
  add_to_master(tab, "Publicity", 14)
  add_to_master(tab, "Posters", 2, parent: "Publicity")
  add_to_master(tab, "Thanks", -1)
  tab.click("Dates")
  add_event(tab, "Ada", "2027-03-18")
  fixture.add_closure(tab, "2027-03-04", reason: "Staff training")
  tab.click("Checklists")
  expect titles(tab) == ["Publicity", "Posters", "Thanks"]
  expect stamps(tab) == ["Wed Mar 3", "Mon Mar 1", "Fri Mar 19"]
  expect tab.texts(css(".remark.moved")) == ["Moved from Thu Mar 4: Staff training"]
}

test "postponing an event leaves a ticked task's subtask where it is" {
  set_time_limit(120s)
  tab = open_empty()
  add_to_master(tab, "Confirm", 35)
  add_to_master(tab, "Remind", -33, parent: "Confirm")
  add_to_master(tab, "Chairs", 1)
  tab.click("Checklists")
  add_event(tab, "Ada", "2027-03-18")
  tab.click("Confirm")
  tab.click("Change event")
  tab.type("Date", "2027-06-17")
  tab.click("Save")
  expect titles(tab) == ["Confirm", "Remind", "Chairs"]
  expect stamps(tab) == ["Thu Feb 11", "Tue Mar 16", "Wed Jun 16"]
}

test "closed days can move a follow-up to before its event" {
  set_time_limit(120s)
  tab = open_empty()
  add_to_master(tab, "Thanks", -1)
  tab.click("Dates")
  add_event(tab, "Ada", "2027-03-14")
  tab.click("Closed every Sunday")
  tab.click("Closed every Monday")
  tab.click("Checklists")
  expect stamps(tab) == ["Sat Mar 13"]
  expect remarks(tab, 0) == ["1 day after the event", "Moved from Mon Mar 15: closed"]
}

test "Put away hides a follow-up that's still to come, until the event is brought back" {
  set_time_limit(120s)
  tab = open_empty()
  add_to_master(tab, "Pay", -7)
  tab.click("Checklists")
  add_event(tab, "Cy", "2027-02-25")
  tab.click("Week")
  expect titles(tab) == ["Pay"]
  tab.click("Checklists")
  tab.click("Put away")
  tab.click("Week")
  expect titles(tab).is_empty()
  tab.click("Checklists")
  tab.click("Bring back")
  tab.click("Week")
  expect tab.texts(css(".day:has(.task) :is(h2, .title)")) == ["Thu Mar 4", "Pay"]
}

test "six events have the six colors in order, and the seventh has the first's" {
  tab = open_empty()
  tab.click("Add events")
  tab.type("Date", "2027-03-04")
  tab.type("Repeat", "weekly")
  tab.type("How many", "7")
  tab.click("Add")
  expect [0, 1, 2, 3, 4, 5].map(tint => tab.texts(css(".event-card.tint-{tint} .when span"))) == [
    ["Thu Mar 4", "Thu Apr 15"],
    ["Thu Mar 11"],
    ["Thu Mar 18"],
    ["Thu Mar 25"],
    ["Thu Apr 1"],
    ["Thu Apr 8"],
  ]
}

// Ada is on March 18, with Publicity on the 4th, its Posters on the 2nd, and her own Banner on the
// 11th.
fn open_with_banner() -> BrowserTab {
  tab = fixture.open_with(helpers.two_series().first(), fixture.ada)
  add_one_off(tab, "Banner", 7)
  tab
}

test "removing a one-off task takes its unmarked subtasks, and leaves the marked ones" {
  tab = open_with_banner()
  add_one_off(tab, "Proof", 2, parent: "Banner")
  add_one_off(tab, "Rope", 1, parent: "Banner")
  tab.click("Proof")
  tab.click("Change Banner")
  tab.click("Remove")
  expect titles(tab) == ["Publicity", "Posters", "Proof"] and stamps(tab)[2] == "Tue Mar 9"
  expect remarks(tab, 2) == ["Done", "Was under “Banner”", "No longer in the master"]
}

test "a one-off task that the master has taken over goes with the master's, unless it has a mark" {
  set_time_limit(120s)
  tab = open_with_banner()
  days_before = each(7, 6)
  add_to_master(tab, "Banner", days_before)
  remove_from_master(tab, "Banner")
  tab.click("Checklists")
  if days_before == 7 {
    expect titles(tab) == ["Publicity", "Posters"]
  } else {
    expect titles(tab) == ["Publicity", "Posters", "Banner"] and stamps(tab)[2] == "Thu Mar 11"
    expect remarks(tab, 2) == ["Date set by hand", "No longer in the master"]
  }
}

test "Name and timing… saves the note first, as a change of its own that Cancel leaves" {
  tab = open_with_banner()
  tab.click("Change Banner")
  tab.type("Note", "Blue")
  tab.click("Name and timing…")
  tab.type("Task", "Flag")
  tab.click("Cancel")
  expect titles(tab)[2] == "Banner" and tab.texts(css(".remark.note")) == ["Blue"]
  tab.click("Undo")
  expect titles(tab)[2] == "Banner" and tab.count(css(".remark.note")) == 0
}

test "the form for a one-off task's timing follows its event's new name and date" {
  tab = open_with_banner()
  tab.click("Change Banner")
  tab.click("Name and timing…")
  tab.type("Days", "3")
  other = open_tab(fixture.ada)
  other.click("Change event")
  other.type("Name", "Adele")
  other.type("Date", "2027-03-25")
  other.click("Save")
  expect tab.texts(css("dialog hgroup p")) == ["For Adele only"]
  expect tab.texts(css(".preview li")) == ["Adele Thu Mar 18 → Mon Mar 22"]
  tab.click("Save")
  expect titles(tab) == ["Publicity", "Posters", "Banner"]
  expect stamps(tab) == ["Thu Mar 11", "Tue Mar 9", "Mon Mar 22"]
}
