// A decision as it's shown, with the names of its event and its signers, and what its history
// says of it.
import format
import json { Json }
import sql { Row }
import server/members_sql
import ./access
import ./athletics { Hundredths, Offset, Verdict, WindLimit }
import ./judging { Entry, Mark }

pub data Report is Row {
  id: Int,
  revision: Int,
  event: Text,
  mark: Mark,
  enterer_id: Text,
  entered_by: Text,
  entered_at: Moment,
  countersigner_id: Text?,
  countersigned_by: Text?,
  countersigned_at: Moment?,
  reason: Text?,
  was_rejected: Bool,
  certifying_step: Int?,
}

pub type Status = pending | certified
pub Status is Json

pub fn Report.status(self) -> Status {
  claim (result == :certified) == (@countersigner_id is some(second) and second != @enterer_id)

  if @countersigner_id is none or @countersigner_id == @enterer_id { :pending } else { :certified }
}

// Only the signatures say whether a mark is certified. Its steps also have those that it has lost.
// They're read in subqueries, since more joins made a page of marks several times slower.
pub fn all() -> sql.Rows<Report> {
  """
    select mark.id, mark.revision, event.name as event, mark.event_id, mark.athlete, mark.seconds,
      mark.timing, mark.metres, mark.wind_mps, mark.wind_limit_mps, mark.offset_seconds,
      mark.official_mark, mark.verdict,
      entry.official_id as enterer_id, enterer.name as entered_by, entry.signed_at as entered_at,
      counter.official_id as countersigner_id, countersigner.name as countersigned_by,
      counter.signed_at as countersigned_at,
      (select step.reason from {access.steps()}
        where step.mark_id = mark.id and step.revision = mark.revision
          and step.action = 'corrected') as reason,
      (select step.step from {access.steps()}
        where step.mark_id = mark.id and step.revision = mark.revision
          and step.action = 'countersigned') as certifying_step,
      exists (
        select 1 from {access.steps()} earlier
        where earlier.mark_id = mark.id and earlier.revision < mark.revision
          and earlier.verdict in ('wind_assisted', 'wind_missing')) as was_rejected
    from {access.marks()}
    join {access.events()} on event.id = mark.event_id
    join {access.signatures()} entry on entry.mark_id = mark.id and entry.capacity = 'entered'
    join {members_sql.member_names()} enterer on enterer.id = entry.official_id
    left join {access.signatures()} counter
      on counter.mark_id = mark.id and counter.capacity = 'countersigned'
    left join {members_sql.member_names()} countersigner on countersigner.id = counter.official_id
    """
}

pub data View {
  id: Int,
  revision: Int,
  event: Text,
  entry: format.Flat<Entry>,
  wind_limit_mps: WindLimit,
  offset_seconds: Offset?,
  official_mark: Hundredths,
  verdict: Verdict,
  status: Status,
  entered_by: Text,
  entered_at: Moment,
  countersigned_by: Text?,
  countersigned_at: Moment?,
  reason: Text?,
  was_rejected: Bool,
}

pub View is Json

pub fn Report.view(self) -> View {
  claim (result.status == :certified)
    == (@countersigner_id is some(second) and second != @enterer_id)

  // A countersigner is shown the mark that its revision's number stands for.
  claim result.id == @id and result.revision == @revision and result.entry.value == @mark.entry
  claim result.official_mark == @mark.official_mark and result.verdict == @mark.verdict
  claim result.reason == @reason and result.was_rejected == @was_rejected

  View {
    id: @id,
    revision: @revision,
    event: @event,
    entry: format.Flat(@mark.entry),
    wind_limit_mps: @mark.wind_limit_mps,
    offset_seconds: @mark.offset_seconds,
    official_mark: @mark.official_mark,
    verdict: @mark.verdict,
    status: @status(),
    entered_by: @entered_by,
    entered_at: @entered_at,
    countersigned_by: @countersigned_by,
    countersigned_at: @countersigned_at,
    reason: @reason,
    was_rejected: @was_rejected,
  }
}
