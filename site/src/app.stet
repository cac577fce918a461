// Checklists whose deadlines hang from their parents, for a whole series of events.
import calls { CallError }
import icons { Icon }
import router
import widgets/shortcuts
import widgets/toasts
import widgets/tooltips
import ./rules/outline { EventId }
import ./rules/series { SeriesId }
import ./store
import ./views/backup_dialogs { BackupDialog }
import ./views/checklist_screen { ChecklistScreen }
import ./views/closed_days_panel { ClosureDialog }
import ./views/dates_screen { DatesScreen }
import ./views/event_dialog { EventDialog }
import ./views/exception_dialog { ExceptionDialog }
import ./views/master_screen { MasterScreen }
import ./views/notices { Notices }
import ./views/series_dialogs { SeriesDialog }
import ./views/series_menu { SeriesChooser, SeriesMenu }
import ./views/task_dialog { TaskDialog }
import ./views/week_screen { WeekOffset, WeekScreen }

table Screen | label: Str {
  week       | "Week"
  checklists | "Checklists"
  master     | "Master"
  dates      | "Dates"
}

const commands: List<shortcuts.Command<store.Direction>> = [
  shortcuts.Command { id: :back, label: "Undo", keys: "mod+z" },
  shortcuts.Command { id: :forward, label: "Redo", keys: "mod+shift+z" },
]

// The screen is named in the query and not the path, so that any host can serve it after a reload.
view Page(
  show: Screen = :week,
  week: WeekOffset = 0,
  only: SeriesId? = none,
  event: EventId? = none,
) at "/" {
  // This is the series that the screen is about, or none for a week that combines several.
  live is_combined = show == :week and store.library.series.size > 1
  live subject = if @is_combined { store.find(only) } else { store.series }

  task tell_the_store {
    restart on @subject?.id
    store.set_on_screen(@subject?.id)
  }

  <title>"{show.label} · {@subject?.name else "All series"}"</title>
  <Frame current={show}>
    match show {
      :week => <WeekScreen offset={week} only={only}/>
      :checklists => <ChecklistScreen wanted={event} key={store.series.id}/>
      :master => <MasterScreen key={store.series.id}/>
      :dates => <DatesScreen/>
    }
  </Frame>
}

// Any other path, such as /index.html, leads to the first screen.
view Elsewhere(_error: CallError) at else {
  task go_home { router.replace("/") }

  <title>"Countdown"</title>
}

view Frame(current: Screen, children: view()) {
  var listener = shortcuts.Listener()

  <div
    class="shell"
    on.keydown={
      if @listener.press(event, commands) is some(direction) { store.undo_or_redo(direction) }
    }
  >
    <TopBar current={current}/>
    <main class="flow">
      <Notices/>
      children()
    </main>
    <ExceptionDialog/>
    <TaskDialog/>
    <EventDialog/>
    <ClosureDialog/>
    <SeriesDialog/>
    <BackupDialog/>
    <toasts.ToastList/>
    <tooltips.Tooltips/>
  </div>
}

view TopBar(current: Screen) {
  <header>
    if store.library.series.size == 1 {
      <a class="brand" href="?show=week">
        <Icon name={icons.hourglass}/><span>{store.series.name}</span>
      </a>
    } else {
      <div class="brand several"><Icon name={icons.hourglass}/><SeriesChooser/></div>
    }
    <nav>
      for screen in Screen.all {
        <a href="?show={screen.name}" aria-current={if screen == current { "page" }}>
          match screen {
            :week => <Icon name={icons.sun}/>
            :checklists => <Icon name={icons.list_checks}/>
            :master => <Icon name={icons.list_tree}/>
            :dates => <Icon name={icons.calendar_days}/>
          }
          {screen.label}
        </a>
      }
    </nav>
    <div class="row tools">
      <button
        class="ghost icon"
        aria-label="Undo"
        data-tip="Undo"
        disabled={not store.can_undo}
        on.click={store.undo_or_redo(:back)}
      >
        <Icon name={icons.undo_2}/>
      </button>
      <button
        class="ghost icon"
        aria-label="Redo"
        data-tip="Redo"
        disabled={not store.can_redo}
        on.click={store.undo_or_redo(:forward)}
      >
        <Icon name={icons.redo_2}/>
      </button>
      <SeriesMenu/>
    </div>
  </header>
}
