import ../rules/outline { EventId }
import ../rules/series { SeriesId }

pub fn checklist(series: SeriesId, event: EventId) -> Href {
  "?show=checklists&series={series}&event={event}"
}
