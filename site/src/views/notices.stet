// What has to be said above every screen.
import icons { Icon }
import ../rules/open_forms { Opened }
import ../store
import ./series_dialogs

pub view Notices() {
  if store.has_save_failed {
    <p class="alert danger" role="alert">
      "This browser couldn't save your changes. Download a backup before you leave."
    </p>
  }
  if store.lost_name is some(name) {
    <aside class="lost" role="status">
      <p>"“{name}” is no longer there, so this tab has opened “{store.series.name}”."</p>
      <button class="ghost icon" aria-label="Dismiss this note" on.click={store.dismiss_loss()}>
        <Icon name={icons.x}/>
      </button>
    </aside>
  }
  if store.is_unreadable {
    <p class="alert danger" role="alert">
      "What was saved here can't be read, so this is the example or an older copy. "
      "If you have a backup, restore it."
    </p>
  } else if store.library.is_example() {
    <Welcome/>
  }
}

view Welcome() {
  <aside class="welcome">
    <p>
      <strong>"Outline the preparations once, and every event gets a dated checklist. "</strong>
      "This is an example to try."
    </p>
    <div class="row">
      <button class="primary" on.click={series_dialogs.open(:replace_example)}>
        "Start my own"
      </button>
      <button
        class="ghost icon"
        aria-label="Hide this note"
        on.click={store.change(Opened { series: store.series }, :keep_example)}
      >
        <Icon name={icons.x}/>
      </button>
    </div>
  </aside>
}
