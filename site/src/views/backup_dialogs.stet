// Restores a backup, or adds its series to those that are here.
import browser
import uploads
import widgets/dialog
import ../device
import ../rules/library { Library }
import ../rules/open_forms
import ../store
import ../words

type Job = restore(opened: Library) | add

var job: Job? = none

pub fn open_restore() { @job = :restore(store.newest()) }

pub fn open_add() { @job = :add }

fn close() { @job = none }

pub view BackupDialog() {
  match @job {
    some(:restore(opened)) => <Restore opened={opened}/>
    some(:add) => <AddFromBackup/>
    none => {}
  }
}

fn attempt_restore(opened: Library, backup: Library) -> Text? {
  notice = "Restored {words.all_series(backup)}."
  store.attempt_in_library(it => open_forms.restore(edit it, opened, backup), notice: notice)
}

view Restore(opened: Library) {
  var problem = ""

  fn restore(backup: Library?) {
    restored = backup else {
      @problem = "That isn't a backup from this page, so nothing has changed."
      return
    }

    @problem = attempt_restore(opened, restored) else {
      store.open(store.series.id)
      return close()
    }
  }

  <FileDialog title="Restore a backup" problem={@problem} on.read={restore(value)}>
    "It replaces everything here: {words.all_series(store.library)}, with every event and tick, "
    "and the closed days."
  </FileDialog>
}

view AddFromBackup() {
  var problem = ""

  fn add(backup: Library?) {
    added = backup else {
      @problem = "That file is damaged, or isn't a backup from this page. Nothing has been added."
      return
    }

    var notice = "Added {words.all_series(added)}."
    if not added.closed.agrees_with(store.newest().closed) {
      notice.add(" The file's closed days differ from yours, so its deadlines now count by yours.")
    }

    (today, random) = (store.today, device.new_id())
    refusal = store.attempt_in_library(it => it.add_all(added, today, random), notice: notice)
      else return close()
    @problem = "{refusal} Nothing has been added. Rename yours, and try again."
  }

  <FileDialog title="Add from a backup" problem={@problem} on.read={add(value)}>
    "Its series go after yours, with all their events and ticks. Your closed days stay as they are."
  </FileDialog>
}

// `on.read` gets none for a file that isn't a sound backup.
view FileDialog(title: Str, problem: Str, on.read: Library?, children: view()) {
  action read(files: List<File>) {
    skip if running

    file = files.first() else return
    text = await Files.read_text(file)
    await on.read(library.read_backup(text else "", device.new_id()))
  }

  <dialog.Dialog aria-label={title} on.close={close()}>
    <div class="stack">
      <h2>{title}</h2>
      <p>children()</p>
      <uploads.DropZone class="empty" on.files={read(value)}>
        <p>"Drop the file here, or"</p>
        <uploads.FileButton accept=".json" multiple={false} on.files={read(value)}>
          "Choose a file"
        </uploads.FileButton>
      </uploads.DropZone>
      if not problem.is_empty() { <p class="alert danger" role="alert">{problem}</p> }
      <button on.click={close()}>"Cancel"</button>
    </div>
  </dialog.Dialog>
}
