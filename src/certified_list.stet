// The records clerk's download.
import csv
import server/db
import server/http { Response, SignedIn }
import server/sheets
import server/verbs { Verbs }
import ./mark_cells { Heading, Value, or_blank }
import ./reports { Report }

pub fn add_routes(edit router: http.Router<Text>) { router.read("GET /certified.csv", download) }

data Wanted is http.Query { include_rejected: Bool = false }

fn download(_: SignedIn<Text>, wanted: Wanted) -> Response {
  claim before write_line(_, report) { is_listed(report, wanted.include_rejected) }
  claim before write_listed(_, _, include_rejected) { include_rejected == wanted.include_rejected }

  var sheet = mark_cells.new_sheet(
    before: [Heading { name: "id", format: :general }],
    after: Column.all.map(column => Heading { name: column.name, format: column.format }),
  )
  db.each_batch(
    "select * from {reports.all()} report order by event_id, id",
    (batch: List<Report>) => {
      // No batch is skipped or cut short.
      claim write_listed.calls.size == 1
      claim before write_listed(_, written, _) { written == batch }

      write_listed(edit sheet, batch, wanted.include_rejected)
    },
  )

  sheets.download("certified.csv", sheet)
}

// The rule as the spec gives it, which goes by the signers and the reading, and not by a verdict.
spec fn belongs_on_list(report: Report, include_rejected: Bool) -> Bool {
  has_two_signers = report.countersigner_id is some(second) and second != report.enterer_id
  is_legal = report.mark.entry.wind_mps is some(wind) and wind <= report.mark.wind_limit_mps
  has_two_signers and (is_legal or include_rejected)
}

fn write_listed(edit sheet: csv.Writer, batch: [Report], include_rejected: Bool) {
  // Each mark that belongs on the list is written once, in order, and nothing else is.
  spec due = batch.filter(report => belongs_on_list(report, include_rejected))
  claim write_line.calls.size == due.size
  claim before write_line(_, report) { due.get(write_line.calls.size) == some(report) }

  for report in batch {
    if is_listed(report, include_rejected) { write_line(edit sheet, report) }
  }
}

fn is_listed(report: Report, include_rejected: Bool) -> Bool {
  claim result == belongs_on_list(report, include_rejected)

  report.status() == :certified and (report.mark.verdict == :eligible or include_rejected)
}

// The columns that follow a mark's id and its values.
table Column       | format: csv.ColumnFormat {
  entered_by       | :words
  countersigned_by | :words
  certified_at     | :general
  was_rejected     | :general
  step             | :general
}

fn write_line(edit sheet: csv.Writer, report: Report) {
  claim csv.Writer.write_row.calls.size == 1
  claim before csv.Writer.write_row(_, cells) {
    cells.size == 1 + Value.all.size + Column.all.size
      and cells[0].to_int() == report.id
      and (every at, value in Value.all {
        cells[1 + at] == mark_cells.cell(report.event, report.mark, value)
      })
      and every at, column in Column.all { cells[1 + Value.all.size + at] == cell(report, column) }
  }

  values = Value.all.map(value => mark_cells.cell(report.event, report.mark, value))
  sheet.write_row(["{report.id}"] + values + Column.all.map(column => cell(report, column)))
}

// Says that reading `text` gives the report's own value.
spec fn reads_back(text: Str, report: Report, column: Column) -> Bool {
  match column {
    :entered_by => text == report.entered_by
    :countersigned_by => text == (report.countersigned_by else "")
    :certified_at => text == if report.countersigned_at is some(at) { "{at}" } else { "" }
    :was_rejected => text == if report.was_rejected { "true" } else { "false" }
    :step => text.to_int() == report.certifying_step
  }
}

fn cell(report: Report, column: Column) -> Text {
  claim reads_back(result, report, column)

  match column {
    :entered_by => report.entered_by
    :countersigned_by => or_blank(report.countersigned_by)
    :certified_at => or_blank(report.countersigned_at)
    :was_rejected => "{report.was_rejected}"
    :step => or_blank(report.certifying_step)
  }
}
