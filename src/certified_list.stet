// The records clerk's download.
import csv
import server/db
import server/http { Response, SignedIn }
import server/sheets
import server/verbs { Verbs }
import ./reports { Report }

pub fn add_routes(edit router: http.Router<Text>) { router.read("GET /certified.csv", download) }

data Wanted is http.Query { include_rejected: Bool = false }

fn download(_: SignedIn<Text>, wanted: Wanted) -> Response {
  claim before write_line(_, report) { is_listed(report, wanted.include_rejected) }

  var sheet = csv.Writer.for_people(',', Column.all.map(column => column.format))
  sheet.write_row(Column.all.map(column => column.name))
  db.each_batch(
    "select * from {reports.all()} report order by event_id, id",
    (batch: List<Report>) => {
      for report in batch {
        if is_listed(report, wanted.include_rejected) { write_line(edit sheet, report) }
      }
    },
  )

  sheets.download("certified.csv", sheet)
}

fn is_listed(report: Report, include_rejected: Bool) -> Bool {
  spec has_two_signers = report.countersigner_id is some(second) and second != report.enterer_id
  spec is_legal = report.mark.entry.wind_mps is some(wind) and wind <= report.mark.wind_limit_mps
  claim result == (has_two_signers and (is_legal or include_rejected))

  report.status() == :certified and (report.mark.verdict == :eligible or include_rejected)
}

table Column       | format: csv.ColumnFormat {
  id               | :general
  event            | :words
  athlete          | :words
  official_mark    | :general
  verdict          | :general
  wind_mps         | :general
  wind_limit_mps   | :general
  timing           | :general
  seconds          | :general
  offset_seconds   | :general
  metres           | :general
  entered_by       | :words
  countersigned_by | :words
  certified_at     | :general
}

fn write_line(edit sheet: csv.Writer, report: Report) {
  sheet.write_row(Column.all.map(column => cell(report, column)))
}

fn cell(report: Report, column: Column) -> Text {
  (mark, entry) = (report.mark, report.mark.entry)
  match column {
    :id => "{report.id}"
    :event => report.event
    :athlete => entry.athlete
    :official_mark => "{mark.official_mark}"
    :verdict => mark.verdict.name

    // A spreadsheet takes a blank cell for 0, which is calm. NWI is "no wind information".
    :wind_mps => if entry.wind_mps is some(wind) { "{wind}" } else { "NWI" }
    :wind_limit_mps => "{mark.wind_limit_mps}"
    :timing => or_blank(entry.timing.map(timing => timing.name))
    :seconds => or_blank(entry.seconds)
    :offset_seconds => or_blank(mark.offset_seconds)
    :metres => or_blank(entry.metres)
    :entered_by => report.entered_by
    :countersigned_by => or_blank(report.countersigned_by)
    :certified_at => or_blank(report.countersigned_at)
  }
}

fn or_blank<T: Shown>(value: T?) -> Text {
  if value is some(shown) { "{shown}" } else { "" }
}
