// The top bar's list of series, and its ⋯ menu.
import icons { Icon }
import widgets/menus
import ../store
import ./backup_dialogs
import ./downloads
import ./series_dialogs

pub view SeriesChooser() {
  <menus.Select class="series-chooser" popup_class="series-choices" aria-label="Open series">
    view label() { <span>{store.series.name}</span> }
    for id, series in store.library.series {
      <menus.Option selected={id == store.series.id} on.click={store.open(id)}>
        {series.name}
      </menus.Option>
    }
  </menus.Select>
}

pub view SeriesMenu() {
  <menus.Menu class="ghost icon" aria-label="More">
    view label() { <Icon name={icons.ellipsis}/> }
    <menus.MenuItem on.click={Window.print()}>"Print this screen"</menus.MenuItem>
    <menus.MenuItem on.click={downloads.calendar()}>"Export to a calendar"</menus.MenuItem>
    <menus.MenuItem on.click={downloads.backup()}>"Download a backup"</menus.MenuItem>
    <menus.MenuItem on.click={backup_dialogs.open_restore()}>"Restore a backup…"</menus.MenuItem>
    <menus.MenuItem on.click={backup_dialogs.open_add()}>"Add from a backup…"</menus.MenuItem>
    <menus.MenuItem on.click={series_dialogs.open(:rename)}>"Rename the series…"</menus.MenuItem>
    <menus.MenuItem on.click={series_dialogs.open(:start)}>"Start a new series…"</menus.MenuItem>
    <menus.MenuItem
      disabled={store.library.series.size == 1}
      on.click={series_dialogs.open(:delete)}
    >
      "Delete the series…"
    </menus.MenuItem>
  </menus.Menu>
}
