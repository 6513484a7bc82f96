// The records clerk's download.
import csv
import server/db
import server/http { Response, SignedIn }
import server/sheets
import server/verbs { Verbs }
import ./athletics { Hundredths, Timing, Verdict, Wind }
import ./reports { Report }

pub fn add_routes(edit router: http.Router<Text>) { router.read("GET /certified.csv", download) }

data Wanted is http.Query { include_rejected: Bool = false }

fn download(_: SignedIn<Text>, wanted: Wanted) -> Response {
  claim before write_line(_, report) { is_listed(report, wanted.include_rejected) }
  claim before write_listed(_, _, include_rejected) { include_rejected == wanted.include_rejected }

  var sheet = csv.Writer.for_people(',', Column.all.map(column => column.format))
  sheet.write_row(Column.all.map(column => column.name))
  db.each_batch(
    "select * from {reports.all()} report order by event_id, id",
    (batch: List<Report>) => {
      // No batch is skipped or cut short.
      claim write_listed.calls.size == 1
      claim before write_listed(_, written, _) { written == batch }

      write_listed(edit sheet, batch, wanted.include_rejected)
    },
  )

  sheets.download("certified.csv", sheet)
}

// The rule as the spec gives it, which goes by the signers and the reading, and not by a verdict.
spec fn belongs_on_list(report: Report, include_rejected: Bool) -> Bool {
  has_two_signers = report.countersigner_id is some(second) and second != report.enterer_id
  is_legal = report.mark.entry.wind_mps is some(wind) and wind <= report.mark.wind_limit_mps
  has_two_signers and (is_legal or include_rejected)
}

fn write_listed(edit sheet: csv.Writer, batch: [Report], include_rejected: Bool) {
  // Each mark that belongs on the list is written once, in order, and nothing else is.
  spec due = batch.filter(report => belongs_on_list(report, include_rejected))
  claim write_line.calls.size == due.size
  claim before write_line(_, report) { due.get(write_line.calls.size) == some(report) }

  for report in batch {
    if is_listed(report, include_rejected) { write_line(edit sheet, report) }
  }
}

fn is_listed(report: Report, include_rejected: Bool) -> Bool {
  claim result == belongs_on_list(report, include_rejected)

  report.status() == :certified and (report.mark.verdict == :eligible or include_rejected)
}

table Column       | format: csv.ColumnFormat {
  id               | :general
  event            | :words
  athlete          | :words
  official_mark    | :general
  verdict          | :general
  wind_mps         | :general
  wind_limit_mps   | :general
  timing           | :general
  seconds          | :general
  offset_seconds   | :general
  metres           | :general
  entered_by       | :words
  countersigned_by | :words
  certified_at     | :general
  was_rejected     | :general
  step             | :general
}

fn write_line(edit sheet: csv.Writer, report: Report) {
  claim csv.Writer.write_row.calls.size == 1
  claim before csv.Writer.write_row(_, cells) {
    cells.size == Column.all.size
      and every at, column in Column.all { cells[at] == cell(report, column) }
  }

  sheet.write_row(Column.all.map(column => cell(report, column)))
}

type Thousandths = Decimal(3)

// Says that reading `text` gives the report's own value. So no digit is lost, and a value that's
// missing never reads as a number.
spec fn reads_back(text: Str, report: Report, column: Column) -> Bool {
  (mark, entry) = (report.mark, report.mark.entry)
  match column {
    :id => text.to_int() == report.id
    :event => text == report.event
    :athlete => text == entry.athlete
    :official_mark => Hundredths.read(text) == mark.official_mark
    :verdict => Verdict.from_name(text) == mark.verdict
    :wind_mps => Wind.read(text) == entry.wind_mps and not text.is_empty()
    :wind_limit_mps => Wind.read(text) == mark.wind_limit_mps
    :timing => Timing.from_name(text) == entry.timing
    :seconds => Thousandths.read(text)?.units == entry.seconds?.units
    :offset_seconds => Thousandths.read(text)?.units == mark.offset_seconds?.units
    :metres => Hundredths.read(text) == entry.metres
    :entered_by => text == report.entered_by
    :countersigned_by => text == (report.countersigned_by else "")
    :certified_at => text == if report.countersigned_at is some(at) { "{at}" } else { "" }
    :was_rejected => text == if report.was_rejected { "true" } else { "false" }
    :step => text.to_int() == report.certifying_step
  }
}

fn cell(report: Report, column: Column) -> Text {
  claim reads_back(result, report, column)

  (mark, entry) = (report.mark, report.mark.entry)
  match column {
    :id => "{report.id}"
    :event => report.event
    :athlete => entry.athlete
    :official_mark => "{mark.official_mark}"
    :verdict => mark.verdict.name

    // A spreadsheet takes a blank cell for 0, which is calm. NWI is "no wind information".
    :wind_mps => if entry.wind_mps is some(wind) { "{wind}" } else { "NWI" }
    :wind_limit_mps => "{mark.wind_limit_mps}"
    :timing => or_blank(entry.timing.map(timing => timing.name))
    :seconds => or_blank(entry.seconds)
    :offset_seconds => or_blank(mark.offset_seconds)
    :metres => or_blank(entry.metres)
    :entered_by => report.entered_by
    :countersigned_by => or_blank(report.countersigned_by)
    :certified_at => or_blank(report.countersigned_at)
    :was_rejected => "{report.was_rejected}"
    :step => or_blank(report.certifying_step)
  }
}

fn or_blank<T: Shown>(value: T?) -> Text {
  if value is some(shown) { "{shown}" } else { "" }
}
