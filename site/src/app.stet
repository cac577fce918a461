// Checklists whose deadlines hang from their parents, for a whole series of events.
import calls { CallError }
import icons { Icon }
import router
import site
import widgets/toasts
import ./rules/outline { EventId }
import ./store
import ./views/checklist_screen { ChecklistScreen }
import ./views/week_screen { WeekOffset, WeekScreen }

const config = site.Config { base: "./" }

table Screen | label: Str {
  week       | "Week"
  checklists | "Checklists"
}

// The screen is named in the query and not the path, so that any host can serve it after a reload.
view Page(show: Screen = :week, week: WeekOffset = 0, event: EventId? = none) at "/" {
  <title>"{show.label} · {store.series.name}"</title>
  <div class="shell">
    <TopBar current={show}/>
    <main class="flow">
      match show {
        :week => <WeekScreen offset={week}/>
        :checklists => <ChecklistScreen wanted={event}/>
      }
    </main>
    <toasts.ToastList/>
  </div>
}

// Any other path, such as /index.html, leads to the first screen.
view Elsewhere(_error: CallError) at else {
  task go_home { router.replace("/") }

  <title>"Countdown"</title>
}

view TopBar(current: Screen) {
  <header>
    <a class="brand" href="?show=week">
      <Icon name={icons.hourglass}/><span>{store.series.name}</span>
    </a>
    <nav>
      for screen in Screen.all {
        <a href="?show={screen.name}" aria-current={if screen == current { "page" }}>
          match screen {
            :week => <Icon name={icons.sun}/>
            :checklists => <Icon name={icons.list_checks}/>
          }
          {screen.label}
        </a>
      }
    </nav>
    <div class="row"></div>
  </header>
}
