// Checklists whose deadlines hang from their parents, for a whole series of events.
import icons { Icon }
import site
import widgets/toasts
import ./rules/outline { EventId }
import ./store
import ./views/checklist_screen { ChecklistScreen }

const config = site.Config { base: "./" }

// The screen is named in the query and not the path, so that any host can serve it after a reload.
view Page(event: EventId? = none) at "/" {
  <title>"{store.series.name} · Countdown"</title>
  <div class="shell">
    <header>
      <a class="brand" href="?show=week"><Icon name={icons.hourglass}/>{store.series.name}</a>
    </header>
    <main class="flow">
      <ChecklistScreen wanted={event}/>
    </main>
    <toasts.ToastList/>
  </div>
}
