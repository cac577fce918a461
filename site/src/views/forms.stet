// What the dialogs have in common.
import widgets/dialog
import ../rules/series { Series }
import ./series_name { SeriesName }

// A stray click outside doesn't close it, since that would lose what has been typed. `extras` are
// buttons that go at the start of the footer.
pub view FormDialog(
  title: Str,
  subtitle: Str = "",
  series: read Series? = none,
  submit: Str = "Save",
  is_destructive: Bool = false,
  problem: Str = "",
  on.submit,
  on.close,
  extras: view(),
  children: view(),
) {
  <dialog.AlertDialog role="dialog" aria-label={title} on.close={on.close()}>
    <form on.submit={on.submit()}>
      <hgroup>
        if series is some(own) { <SeriesName series={own}/> }
        <h2>{title}</h2>
        if not subtitle.is_empty() { <p>{subtitle}</p> }
      </hgroup>
      children()
      if not problem.is_empty() { <p class="alert danger" role="alert">{problem}</p> }
      <footer>
        <div class="row extras">extras()</div>
        <button type="button" on.click={on.close()}>"Cancel"</button>
        <button class={if is_destructive { "danger" } else { "primary" }}>
          {submit}
        </button>
      </footer>
    </form>
  </dialog.AlertDialog>
}
