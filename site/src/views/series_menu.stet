// What can be done to whole series: choosing, starting, renaming and deleting one, and backups.
import browser
import icons { Icon }
import json
import router
import unicode
import uploads
import widgets/dialog
import widgets/menus
import ../rules/calendar_file
import ../rules/days
import ../rules/library { Library }
import ../rules/open_forms { Opened }
import ../store
import ../words
import ./forms { FormDialog }

type Job = rename | start | start_own | delete | restore(opened: Library) | add_from_backup

var job: Job? = none

fn close() { @job = none }

pub fn start_own() { @job = :start_own }

fn download_backup() {
  name = "countdown-backup-{days.to_date(store.today)}.json"
  Files.download(File([json.encode(store.newest())], name))
}

fn download_calendar() {
  Files.download(File([calendar_file.write(store.newest(), Clock.now())], "countdown.ics"))
}

pub view SeriesChooser() {
  <menus.Select class="series-chooser" popup_class="series-choices" aria-label="Open series">
    view label() { <span>{store.series.name}</span> }
    for id, series in store.library.series {
      <menus.Option selected={id == store.series.id} on.click={store.open(id)}>
        {series.name}
      </menus.Option>
    }
  </menus.Select>
}

pub view SeriesMenu() {
  <menus.Menu class="ghost icon" aria-label="More">
    view label() { <Icon name={icons.ellipsis}/> }
    <menus.MenuItem on.click={Window.print()}>"Print this screen"</menus.MenuItem>
    <menus.MenuItem on.click={download_calendar()}>"Export to a calendar"</menus.MenuItem>
    <menus.MenuItem on.click={download_backup()}>"Download a backup"</menus.MenuItem>
    <menus.MenuItem on.click={@job = :restore(store.newest())}>"Restore a backup…"</menus.MenuItem>
    <menus.MenuItem on.click={@job = :add_from_backup}>"Add from a backup…"</menus.MenuItem>
    <menus.MenuItem on.click={@job = :rename}>"Rename the series…"</menus.MenuItem>
    <menus.MenuItem on.click={@job = :start}>"Start a new series…"</menus.MenuItem>
    <menus.MenuItem disabled={store.library.series.size == 1} on.click={@job = :delete}>
      "Delete the series…"
    </menus.MenuItem>
  </menus.Menu>
}

pub view SeriesDialog() {
  chosen = @job else return

  match chosen {
    :rename => <Rename/>
    :start => <Start replaces_example={false}/>
    :start_own => <Start replaces_example/>
    :delete => <Delete/>
    :restore(library) => <Restore opened={library}/>
    :add_from_backup => <AddFromBackup/>
  }
}

fn name_from(typed: Str) -> Text {
  name = unicode.trim(typed)
  if name.is_empty() { "My events" } else { name }
}

view Rename() {
  var opened = Opened { series: store.series }
  var typed = store.series.name
  var problem = ""

  fn save() {
    @problem = store.attempt(@opened, :rename_series(name_from(@typed))) else return close()
  }

  <FormDialog
    title="Rename the series"
    series={@opened.series}
    problem={@problem}
    on.submit={save()}
    on.close={close()}
  >
    <label>"Name" <input autofocus autocomplete="off" value={edit @typed}/></label>
  </FormDialog>
}

view Start(replaces_example: Bool) {
  var opened = Opened { series: store.series }
  var typed = ""
  var copies = false
  var problem = ""

  fn start() {
    (id, name, from) = (store.new_id(), name_from(@typed), copy @opened)
    (is_copy, replaces) = (@copies, replaces_example)
    @problem = store.attempt_in_library(it => {
      if replaces { return from.replace_example(edit it, id, name, is_copy) }

      it.start(id, name, copies: if is_copy { from.series.id } else { none })
    }, notice: "Started “{name}”.") else {
      router.push(if is_copy { "?show=dates" } else { "?show=master" })
      store.open(id)
      return close()
    }
  }

  <FormDialog
    title="Start a new series"
    subtitle={
      if replaces_example {
        "It replaces “{@opened.series.name}”, with all its events and ticks"
      } else {
        "It gets its own master and events, beside those that you have"
      }
    }
    submit="Start"
    problem={@problem}
    on.submit={start()}
    on.close={close()}
  >
    view extras() {
      if replaces_example {
        <button type="button" class="ghost" on.click={download_backup()}>"Back it up first"</button>
      }
    }
    <label>
      "Name" <input autofocus autocomplete="off" placeholder="My events" value={edit @typed}/>
    </label>
    <label>
      <input type="checkbox" checked={edit @copies}/>
      if replaces_example {
        "Keep the master outline and the closed days"
      } else {
        "Copy the master of “{@opened.series.name}”"
      }
    </label>
  </FormDialog>
}

fn attempt_delete(opened: Opened) -> Text? {
  notice = "Deleted “{opened.series.name}”."
  store.attempt_in_library(it => opened.delete_series(edit it), notice: notice)
}

view Delete() {
  var opened = Opened { series: store.series }
  var problem = ""

  fn delete() {
    @problem = attempt_delete(@opened) else {
      store.open(store.series.id)
      return close()
    }
  }

  <FormDialog
    title="Delete “{@opened.series.name}”?"
    subtitle="It has {@opened.series.events.size.with_noun("event", "events")}"
    submit="Delete"
    is_destructive
    problem={@problem}
    on.submit={delete()}
    on.close={close()}
  >
    <p>"Its master and all its checklists go with it. The other series stay as they are."</p>
  </FormDialog>
}

fn attempt_restore(opened: Library, backup: Library) -> Text? {
  notice = "Restored {words.all_series(backup)}."
  store.attempt_in_library(it => open_forms.restore(edit it, opened, backup), notice: notice)
}

view Restore(opened: Library) {
  var problem = ""

  fn restore(backup: Library?) {
    restored = backup else {
      @problem = "That isn't a backup from this page, so nothing has changed."
      return
    }

    @problem = attempt_restore(opened, restored) else {
      store.open(store.series.id)
      return close()
    }
  }

  <BackupDialog title="Restore a backup" problem={@problem} on.read={restore(value)}>
    "It replaces everything here: {words.all_series(store.library)}, with every event and tick, "
    "and the closed days."
  </BackupDialog>
}

view AddFromBackup() {
  var problem = ""

  fn add(backup: Library?) {
    added = backup else {
      @problem = "That file is damaged, or isn't a backup from this page. Nothing has been added."
      return
    }

    var notice = "Added {words.all_series(added)}."
    if not added.closed.agrees_with(store.newest().closed) {
      notice.add(" The file's closed days differ from yours, so its deadlines now count by yours.")
    }

    (today, random) = (store.today, store.new_id())
    refusal = store.attempt_in_library(it => it.add_all(added, today, random), notice: notice)
      else return close()
    @problem = "{refusal} Nothing has been added. Rename yours, and try again."
  }

  <BackupDialog title="Add from a backup" problem={@problem} on.read={add(value)}>
    "Its series go after yours, with all their events and ticks. Your closed days stay as they are."
  </BackupDialog>
}

// `on.read` gets none for a file that isn't a sound backup.
view BackupDialog(title: Str, problem: Str, on.read: Library?, children: view()) {
  action read(files: List<File>) {
    skip if running

    file = files.first() else return
    text = await Files.read_text(file)
    await on.read(library.read_backup(text else "", store.new_id()))
  }

  <dialog.Dialog aria-label={title} on.close={close()}>
    <div class="stack">
      <h2>{title}</h2>
      <p>children()</p>
      <uploads.DropZone class="empty" on.files={read(value)}>
        <p>"Drop the file here, or"</p>
        <uploads.FileButton accept=".json" multiple={false} on.files={read(value)}>
          "Choose a file"
        </uploads.FileButton>
      </uploads.DropZone>
      if not problem.is_empty() { <p class="alert danger" role="alert">{problem}</p> }
      <button on.click={close()}>"Cancel"</button>
    </div>
  </dialog.Dialog>
}
