// Says which series a screen or a form is about, where there are several.
import ../rules/series { Series }
import ../store

pub view SeriesName(series: Series) {
  if store.name_if_needed(series) is some(name) { <p class="series-name">{name}</p> }
}
