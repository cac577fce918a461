// Opens each form in two tabs, and changes a field in each. Whichever the fields are, the tab that
// saves second mustn't erase what the first has saved.
import test_tabs { BrowserTab, css, open_tab }
import ../../rules/helpers { today }
import ../../rules/library { Library }
import ../fixture { ada, open_library, saved_text }
import ./forms { Form, open_form }

with test_tabs

// Each tab has its own value to type.
data Field { label: Text, early: Text, late: Text }

// These are the fields that begin with something that was saved.
fn fields(form: Form) -> List<Field> {
  task_fields: List<Field> = [
    Field { label: "Task", early: "Signs", late: "Flags" },
    Field { label: "Days", early: "8", late: "9" },
  ]
  name = Field { label: "Name", early: "Cy", late: "Di" }
  date = Field { label: "Date", early: "2027-03-10", late: "2027-03-11" }
  match form {
    :mark => [
      date,
      Field { label: "Note", early: "Red", late: "Blue" },
      Field { label: "Not needed this time", early: "", late: "" },
    ]
    :master_task => task_fields + [Field { label: "Hangs from", early: "0", late: "3" }]
    :one_off => task_fields
    :event => [name, date]
    :rename_series => [name]
    :new_one_off | :new_subtask | :delete_series | :replace_example => []
  }
}

table task_for(form: Form) -> Str {
  :mark        => "Posters"
  :master_task => "Design"
  :one_off     => "Banner"
  _            => ""
}

fn enter(tab: BrowserTab, label: Str, value: Str) {
  if value.is_empty() { tab.click(label) } else { tab.type(label, value) }
}

fn open_two() -> (BrowserTab, BrowserTab) {
  var series = fixture.sample_series()
  _ = series.add_one_off(0, none, "Banner", 1)

  // A second series has the same tasks and events, so a form that strayed there could save.
  var library = Library(series)
  library.start("twin", "Twin")
  library.change("twin", today, "", it => {
    it = copy series
    it.name = "Twin"
    it.calendar_id = "twin"
  })

  (open_library(library, ada), open_tab(ada))
}

// Returns the tab whose form is out of date.
fn overtaken(form: Form, early: Field, late: Field) -> BrowserTab {
  (tab, other) = open_two()
  for each in [tab, other] { open_form(each, form, task: task_for(form)) }
  enter(tab, late.label, late.late)
  enter(other, early.label, early.early)
  other.click("Save")
  expect other.count(css("dialog[open]")) == 0
  tab
}

fn expect_refusal(tab: BrowserTab, button: Str) {
  saved = saved_text(tab)
  tab.click(button)
  expect saved_text(tab) == saved
  expect tab.has_text(css("dialog .alert"), "another tab")
}

fn try_each_pair_of_fields(form: Form) {
  choices = fields(form)
  (early, late) = (choices[each(0..choices.size)], choices[each(0..choices.size)])
  tab = overtaken(form, early, late)
  expect_refusal(tab, "Save")
  expect if late.late.is_empty() {
    tab.is_checked(late.label)
  } else {
    tab.value(late.label) == late.late
  }
}

test "a form that another tab has overtaken saves nothing, and keeps what was typed" {
  set_time_limit(120s)
  try_each_pair_of_fields(each(Form.mark, Form.one_off, Form.event, Form.rename_series))
}

// This has a test of its own, since the master's screen needs Chromium, which is slower.
test "a master task's form that another tab has overtaken saves nothing, and keeps what was typed" {
  set_time_limit(300s)
  try_each_pair_of_fields(:master_task)
}

test "Remove, Add to the master and Delete do nothing in a form that another tab has overtaken" {
  set_time_limit(120s)
  (form, button) =
    each((Form.master_task, "Remove"), (Form.one_off, "Add to the master"), (Form.event, "Delete"))
  expect_refusal(overtaken(form, fields(form)[0], fields(form)[1]), button)
}

// The ways in which another tab can take away what a form is about.
type Loss = master_task | one_off_task | event | series

fn cause(tab: BrowserTab, loss: Loss) {
  buttons: List<Text> = match loss {
    :master_task => return fixture.remove_from_master(tab, "Publicity")
    :one_off_task => ["Change Banner", "Remove"]
    :event => ["Change event", "Delete"]
    :series => return fixture.delete_series(tab)
  }

  for button in buttons { tab.click(button) }
}

table losses(form: Form) -> List<Loss> {
  :mark          => [:master_task, :event, :series]
  :master_task   => [:master_task, :series]
  :one_off       => [:one_off_task, :event, :series]
  :event         => [:event, :series]
  :rename_series => [:series]
  _              => []
}

test "a form whose task, event or series has gone keeps what was typed, and says why it can't save" {
  set_time_limit(300s)
  tried = Form.all.filter(it => not losses(it).is_empty())
  form = tried[each(0..tried.size)]
  loss = losses(form)[each(0..losses(form).size)]
  (tab, other) = open_two()
  open_form(tab, form, task: task_for(form))
  typed = fields(form)[..min(2, fields(form).size)]
  for field in typed { tab.type(field.label, field.late) }
  heading = tab.texts(css("dialog hgroup"))

  cause(other, loss)
  expect tab.texts(css("dialog hgroup")) == heading
  saved = saved_text(tab)
  tab.click("Save")
  expect saved_text(tab) == saved
  lost: Str = if loss == :series {
    "series"
  } else if loss is :master_task | :one_off_task {
    "task"
  } else {
    "event"
  }

  expect tab.texts(css("dialog .alert")) == ["That {lost} is no longer there."]
  for field in typed { expect tab.value(field.label) == field.late }
}
