// Opens each form in two tabs, and changes a field in each. Whichever the fields are, the tab that
// saves second mustn't erase what the first has saved.
import test_tabs { BrowserTab, css, open_tab }
import ../rules/helpers { today }
import ../rules/library { Library }
import ./fixture { ada, open_library }

with test_tabs

type Form = exception | master_task | one_off_task | event | series_name

// Each tab has its own value to type.
data Field { label: Text, early: Text, late: Text }

fn fields(form: Form) -> List<Field> {
  task_fields: List<Field> = [
    Field { label: "Task", early: "Signs", late: "Flags" },
    Field { label: "Days", early: "8", late: "9" },
  ]
  name = Field { label: "Name", early: "Cy", late: "Di" }
  date = Field { label: "Date", early: "2027-03-10", late: "2027-03-11" }
  match form {
    :exception => [
      date,
      Field { label: "Note", early: "Red", late: "Blue" },
      Field { label: "Not needed this time", early: "", late: "" },
    ]
    :master_task => task_fields + [Field { label: "Hangs from", early: "0", late: "3" }]
    :one_off_task => task_fields
    :event => [name, date]
    :series_name => [name]
  }
}

fn open(tab: BrowserTab, form: Form) {
  match form {
    :exception => tab.click("Change Posters")
    :master_task => {
      tab.click("Master")
      tab.click(css(".outline .title", text: "Design"))
    }
    :one_off_task => {
      tab.click("Change Banner")
      tab.click("Name and timing…")
    }
    :event => tab.click("Change event")
    :series_name => {
      tab.click("More")
      tab.click("Rename the series…")
    }
  }
}

fn enter(tab: BrowserTab, label: Str, value: Str) {
  if value.is_empty() { tab.click(label) } else { tab.type(label, value) }
}

fn open_two() -> (BrowserTab, BrowserTab) {
  var series = fixture.evenings()
  _ = series.add_one_off(0, none, "Banner", 1)

  // A second series has the same tasks and events, so a form that strayed there could save.
  var library = Library(series)
  library.start("twin", "Twin")
  library.change("twin", today, "", it => {
    it = copy series
    it.name = "Twin"
    it.calendar_id = "twin"
  })

  (open_library(library, ada), open_tab(ada))
}

// Returns the tab whose form is out of date.
fn overtaken(form: Form, early: Field, late: Field) -> BrowserTab {
  (tab, other) = open_two()
  for each in [tab, other] { open(each, form) }
  enter(tab, late.label, late.late)
  enter(other, early.label, early.early)
  other.click("Save")
  expect other.count(css("dialog[open]")) == 0
  tab
}

fn expect_refusal(tab: BrowserTab, button: Str) {
  saved = tab.stored(:unsent, "library")
  tab.click(button)
  expect tab.stored(:unsent, "library") == saved
  expect tab.has_text(css("dialog .alert"), "another tab")
}

fn try_each_pair_of_fields(form: Form) {
  choices = fields(form)
  (early, late) = (choices[each(0..choices.size)], choices[each(0..choices.size)])
  tab = overtaken(form, early, late)
  expect_refusal(tab, "Save")
  expect if late.late.is_empty() {
    tab.is_checked(late.label)
  } else {
    tab.value(late.label) == late.late
  }
}

test "a form that another tab has overtaken saves nothing, and keeps what was typed" {
  set_time_limit(120s)
  try_each_pair_of_fields(each(Form.exception, Form.one_off_task, Form.event, Form.series_name))
}

// This has a test of its own, since the master's screen needs Chromium, which is slower.
test "the same goes for a master task's form" {
  set_time_limit(300s)
  try_each_pair_of_fields(:master_task)
}

test "nor do a form's other buttons act on what it no longer shows" {
  set_time_limit(120s)
  (form, button) = each(
    (Form.master_task, "Remove"),
    (Form.one_off_task, "Add to the master"),
    (Form.event, "Delete"),
  )
  expect_refusal(overtaken(form, fields(form)[0], fields(form)[1]), button)
}

// The ways in which another tab can take away what a form is about.
type Loss = master_task | one_off_task | event | series

fn cause(tab: BrowserTab, loss: Loss) {
  buttons: List<Text> = match loss {
    :master_task => return fixture.remove_from_master(tab, "Publicity")
    :one_off_task => ["Change Banner", "Remove"]
    :event => ["Change event", "Delete"]
    :series => return fixture.delete_series(tab)
  }

  for button in buttons { tab.click(button) }
}

table losses(form: Form) -> List<Loss> {
  :exception    => [:master_task, :event, :series]
  :master_task  => [:master_task, :series]
  :one_off_task => [:one_off_task, :event, :series]
  :event        => [:event, :series]
  :series_name  => [:series]
}

test "a form whose task, event or series has gone keeps what was typed, and says why it can't save" {
  set_time_limit(300s)
  form = Form.all[each(0..Form.all.size)]
  loss = losses(form)[each(0..losses(form).size)]
  (tab, other) = open_two()
  open(tab, form)
  typed = fields(form)[..min(2, fields(form).size)]
  for field in typed { tab.type(field.label, field.late) }
  heading = tab.texts(css("dialog hgroup"))

  cause(other, loss)
  expect tab.texts(css("dialog hgroup")) == heading
  saved = tab.stored(:unsent, "library")
  tab.click("Save")
  expect tab.stored(:unsent, "library") == saved
  lost: Str = if loss == :series {
    "series"
  } else if loss is :master_task | :one_off_task {
    "task"
  } else {
    "event"
  }

  expect tab.texts(css("dialog .alert")) == ["That {lost} is no longer there."]
  for field in typed { expect tab.value(field.label) == field.late }
}
