import ../rules/outline { EventId }
import ../rules/series { SeriesId }

pub fn checklist(series: SeriesId, event: EventId) -> Href {
  "?show=checklists&series={series}&event={event}"
}

pub fn week(offset: Int, only: SeriesId?) -> Href {
  id = only else return "?show=week&week={offset}"
  "?show=week&week={offset}&only={id}"
}
