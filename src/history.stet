// The routes by which anyone who is signed in reads the steps.
import csv
import error
import json { Json }
import sql { Row }
import tasks
import server/db { Page, Tx }
import server/http { SignedIn }
import server/members_sql
import server/owned
import server/sheets
import server/verbs { Verbs }
import ./access
import ./athletics { Hundredths, Metres, Offset, Seconds, Timing, Verdict, WindLimit, WindReading }
import ./mark_cells { Heading, Value, or_blank }
import ./steps { Action, Field, ListChange, Recorded }

pub fn add_routes(edit router: http.Router<Text>) {
  router.query("GET /marks/:id/history", show_history)
  router.stream("GET /history.csv", download)
}

// A step, with the name of whoever took it.
data Signed is Row { recorded: Recorded, by: Text }

fn all_steps() -> sql.Rows<Signed> {
  """
    select step.*, official.name as by
    from {access.steps()} join {members_sql.member_names()} official on official.id = step.official_id
    """
}

// ## A mark's history

data View is Json {
  step: Int,
  mark_id: Int,
  action: Action,
  by: Text,
  at: Moment,
  reason: Text?,
  revision: Int,
  changed: List<Field>?,
  list: ListChange?,
  event: Text,
  athlete: Text,
  official_mark: Hundredths,
  verdict: Verdict,
  wind_mps: WindReading?,
  wind_limit_mps: WindLimit,
  timing: Timing?,
  seconds: Seconds?,
  offset_seconds: Offset?,
  metres: Metres?,
}

fn Signed.view(self) -> View {
  change = @recorded.change
  (mark, entry) = (change.mark, change.mark.entry)
  View {
    step: @recorded.step,
    mark_id: @recorded.mark_id,
    action: change.action,
    by: @by,
    at: change.at,
    reason: change.reason,
    revision: change.revision,
    changed: change.changed,
    list: change.list,
    event: @recorded.event,
    athlete: entry.athlete,
    official_mark: mark.official_mark,
    verdict: mark.verdict,
    wind_mps: entry.wind_mps,
    wind_limit_mps: mark.wind_limit_mps,
    timing: entry.timing,
    seconds: entry.seconds,
    offset_seconds: mark.offset_seconds,
    metres: entry.metres,
  }
}

fn show_history(_: SignedIn<Text>, edit tx: Tx, id: Int, paging: owned.Wanted<200>) -> Page<View> {
  if tx.one<Int>("select step from {access.steps()} where mark_id = {id} limit 1") is none {
    fail error.not_found()
  }

  page = tx.page<Signed>(all_steps().where("mark_id = {id}"), "step", paging.page())
  Page { items: page.items.map(step => step.view()), next: page.next }
}

// ## The meet's history

type StepNumber = Int where it >= 0, "must be a whole number, 0 or more"

data Wanted is http.Query { after: StepNumber = 0 }

const steps_per_batch = 500

// The history never shrinks, so it's sent in batches and not held in memory. They need no snapshot,
// since every step up to the last is already there and never changes.
fn download(_: SignedIn<Text>, edit out: http.Stream, wanted: Wanted) {
  headings = Column.all.map(column => Heading { name: column.name, format: column.format })
  var sheet = mark_cells.new_sheet(before: headings)
  last = last_step()
  if wanted.after > last {
    fail error.with_field(error.bad_request("is above the last step, which is {last}"), "after")
  }

  out.send_with(http.bytes(200, sheets.content_type, []).as_attachment("history.csv"), to => {
    to.add("\u{feff}{sheet.take_text()}")  // Excel needs this mark to show letters outside ASCII.
    for sent in wanted.after..last by steps_per_batch {
      write_lines(edit sheet, steps_between(sent + 1, min(sent + steps_per_batch, last)))
      to.add(sheet.take_text())
    }
  })
}

// A stream has no time limit of its own, so these two have a request's usual one.

fn last_step() -> Int {
  tasks.limit_waits(30s, () => {
    db.one<Int>("select step from {access.steps()} order by step desc limit 1") else 0
  })
}

fn steps_between(first: Int, last: Int) -> List<Signed> {
  tasks.limit_waits(
    30s,
    () => db.all<Signed>(
      "select * from {all_steps()} signed where step between {first} and {last} order by step"
    ),
  )
}

fn write_lines(edit sheet: csv.Writer, batch: [Signed]) {
  // Each step is written once, in order.
  claim write_line.calls.size == batch.size
  claim before write_line(_, step) { batch.get(write_line.calls.size) == some(step) }

  for step in batch { write_line(edit sheet, step) }
}

// The columns that come before the mark's values.
table Column | format: csv.ColumnFormat {
  step       | :general
  mark_id    | :general
  action     | :general
  by         | :words
  at         | :general
  reason     | :words
  revision   | :general
  changed    | :general
  list       | :general
}

fn write_line(edit sheet: csv.Writer, step: Signed) {
  // A step has the very cells that the clerk's list has for the same values.
  claim csv.Writer.write_row.calls.size == 1
  claim before csv.Writer.write_row(_, cells) {
    cells.size == Column.all.size + Value.all.size and every at, value in Value.all {
      cells[Column.all.size + at]
        == mark_cells.cell(step.recorded.event, step.recorded.change.mark, value)
    }
  }

  (event, mark) = (step.recorded.event, step.recorded.change.mark)
  values = Value.all.map(value => mark_cells.cell(event, mark, value))
  sheet.write_row(Column.all.map(column => cell(step, column)) + values)
}

fn cell(step: Signed, column: Column) -> Text {
  change = step.recorded.change
  match column {
    :step => "{step.recorded.step}"
    :mark_id => "{step.recorded.mark_id}"
    :action => change.action.name
    :by => step.by
    :at => "{change.at}"
    :reason => or_blank(change.reason)
    :revision => "{change.revision}"
    :changed => if change.changed is some(fields) {
      fields.map(field => field.name).join(" ")
    } else {
      ""
    }
    :list => or_blank(change.list.map(list => list.name))
  }
}
