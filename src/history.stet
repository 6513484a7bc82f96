// The routes by which anyone who is signed in reads the steps.
import error
import json { Json }
import sql { Row }
import server/db { Page, Tx }
import server/http { SignedIn }
import server/members_sql
import server/owned
import server/verbs { Verbs }
import ./access
import ./athletics { Hundredths, Metres, Offset, Seconds, Timing, Verdict, WindLimit, WindReading }
import ./steps { Action, Field, ListChange, Recorded }

pub fn add_routes(edit router: http.Router<Text>) {
  router.query("GET /marks/:id/history", show_history)
}

// A step, with the name of whoever took it.
data Signed is Row { recorded: Recorded, by: Text }

fn all_steps() -> sql.Rows<Signed> {
  """
    select step.*, official.name as by
    from {access.steps()} join {members_sql.member_names()} official on official.id = step.official_id
    """
}

data View is Json {
  step: Int,
  mark_id: Int,
  action: Action,
  by: Text,
  at: Moment,
  reason: Text?,
  revision: Int,
  changed: List<Field>?,
  list: ListChange?,
  event: Text,
  athlete: Text,
  official_mark: Hundredths,
  verdict: Verdict,
  wind_mps: WindReading?,
  wind_limit_mps: WindLimit,
  timing: Timing?,
  seconds: Seconds?,
  offset_seconds: Offset?,
  metres: Metres?,
}

fn Signed.view(self) -> View {
  change = @recorded.change
  (mark, entry) = (change.mark, change.mark.entry)
  View {
    step: @recorded.step,
    mark_id: @recorded.mark_id,
    action: change.action,
    by: @by,
    at: change.at,
    reason: change.reason,
    revision: change.revision,
    changed: change.changed,
    list: change.list,
    event: @recorded.event,
    athlete: entry.athlete,
    official_mark: mark.official_mark,
    verdict: mark.verdict,
    wind_mps: entry.wind_mps,
    wind_limit_mps: mark.wind_limit_mps,
    timing: entry.timing,
    seconds: entry.seconds,
    offset_seconds: mark.offset_seconds,
    metres: entry.metres,
  }
}

fn show_history(_: SignedIn<Text>, edit tx: Tx, id: Int, paging: owned.Wanted<200>) -> Page<View> {
  if tx.one<Int>("select step from {access.steps()} where mark_id = {id} limit 1") is none {
    fail error.not_found()
  }

  page = tx.page<Signed>(all_steps().where("mark_id = {id}"), "step", paging.page())
  Page { items: page.items.map(step => step.view()), next: page.next }
}
