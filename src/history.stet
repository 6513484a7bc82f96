// The routes by which anyone who is signed in reads the steps.
import error
import json { Json }
import sql { Row }
import server/db { Page, Tx }
import server/http { SignedIn }
import server/members_sql
import server/owned
import server/verbs { Verbs }
import ./access
import ./athletics { Hundredths, Metres, Offset, Seconds, Timing, Verdict, WindLimit, WindReading }
import ./steps { Action, ListChange, Step }

pub fn add_routes(edit router: http.Router<Text>) {
  router.query("GET /marks/:id/history", show_history)
}

// A step as it was recorded, with the name of whoever took it.
data Recorded is Row { step: Int, mark_id: Int, by: Text, event: Text, change: Step }

fn all_steps() -> sql.Rows<Recorded> {
  """
    select step.*, official.name as by
    from {access.steps()} join {members_sql.member_names()} official on official.id = step.official_id
    """
}

data View is Json {
  step: Int,
  mark_id: Int,
  action: Action,
  by: Text,
  at: Moment,
  revision: Int,
  list: ListChange?,
  event: Text,
  athlete: Text,
  official_mark: Hundredths,
  verdict: Verdict,
  wind_mps: WindReading?,
  wind_limit_mps: WindLimit,
  timing: Timing?,
  seconds: Seconds?,
  offset_seconds: Offset?,
  metres: Metres?,
}

fn Recorded.view(self) -> View {
  (mark, entry) = (@change.mark, @change.mark.entry)
  View {
    step: @step,
    mark_id: @mark_id,
    action: @change.action,
    by: @by,
    at: @change.at,
    revision: @change.revision,
    list: @change.list,
    event: @event,
    athlete: entry.athlete,
    official_mark: mark.official_mark,
    verdict: mark.verdict,
    wind_mps: entry.wind_mps,
    wind_limit_mps: mark.wind_limit_mps,
    timing: entry.timing,
    seconds: entry.seconds,
    offset_seconds: mark.offset_seconds,
    metres: entry.metres,
  }
}

fn show_history(_: SignedIn<Text>, edit tx: Tx, id: Int, paging: owned.Wanted<200>) -> Page<View> {
  if tx.one<Int>("select step from {access.steps()} where mark_id = {id} limit 1") is none {
    fail error.not_found()
  }

  page = tx.page<Recorded>(all_steps().where("mark_id = {id}"), "step", paging.page())
  Page { items: page.items.map(recorded => recorded.view()), next: page.next }
}
