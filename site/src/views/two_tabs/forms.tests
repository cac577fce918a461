// The tests in this folder keep a form open while another tab changes the library. That's either a
// real second tab, or `save_elsewhere`. These are the forms that they try, and how each is opened.
import test_tabs { BrowserTab, css }
import ../fixture

// `text_field` takes any text, and `buttons` are those that change something.
pub table Form    | text_field: Str | buttons: List<Text> {
  mark            | "Note"          | ["Save", "Remove", "Name and timing…"]
  one_off         | "Task"          | ["Save", "Add to the master"]
  new_one_off     | "Task"          | ["Save", "Save and add another"]
  master_task     | "Task"          | ["Save", "Remove"]
  new_subtask     | "Task"          | ["Save", "Save and add another"]
  event           | "Name"          | ["Save", "Delete"]
  rename_series   | "Name"          | ["Save"]
  delete_series   | ""              | ["Delete"]
  replace_example | "Name"          | ["Start"]
}

// The tab starts on a checklist. `task` is the one that the form is for, or a new task's parent.
pub fn open_form(tab: BrowserTab, form: Form, task: Str = "") {
  match form {
    :mark => tab.click("Change {task}")
    :one_off => {
      tab.click("Change {task}")
      tab.click("Name and timing…")
    }
    :new_one_off => {
      tab.click("Add a one-off task")
      tab.type("Hangs from", task)
    }
    :master_task => {
      tab.click("Master")
      tab.click(css(".outline .title", text: task))
    }
    :new_subtask => {
      tab.click("Master")
      tab.hover(css(".title", text: task))
      tab.click("Add a subtask to {task}")
    }
    :event => tab.click("Change event")
    :rename_series => fixture.choose(tab, "Rename the series…")
    :delete_series => fixture.choose(tab, "Delete the series…")
    :replace_example => tab.click("Start my own")
  }
}
