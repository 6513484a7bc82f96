// A step records one change to a mark. It holds the mark's values itself, so it outlasts the mark,
// its event and its offset.
import json { Json }
import sql { Row }
import server/db { Tx }
import ./access
import ./judging { Mark }

pub type Action = entered | countersigned | corrected | withdrawn
pub Action is Json
pub Action is Row

// What a step did to the clerk's ordinary list.
pub type ListChange = added | removed
pub ListChange is Json
pub ListChange is Row

pub data Step is Row {
  action: Action,
  official_id: Text,
  at: Moment,
  revision: Int,
  list: ListChange? = none,
  mark: Mark,
}

// Call this in the transaction that changes the mark.
//
// A sequence would leave gaps, and could commit a step behind one that the clerk has already seen.
// The counter's row stays locked until the commit, so the numbers are committed in order.
pub fn record(edit tx: Tx, mark_id: Int, step: Step) {
  (mark, entry) = (step.mark, step.mark.entry)
  tx.execute("update {access.step_counter()} set last_step = last_step + 1")
  tx.execute("""
    insert into {access.steps_to_add()} (
      step, mark_id, action, official_id, at, revision, list, event_id, event,
      athlete, seconds, timing, metres, wind_mps,
      wind_limit_mps, offset_seconds, official_mark, verdict)
    values (
      (select last_step from {access.step_counter()}), {mark_id}, {step.action}, {step.official_id},
      {step.at}, {step.revision}, {step.list}, {entry.event_id},
      (select event.name from {access.events()} where event.id = {entry.event_id}),
      {entry.athlete}, {entry.seconds}, {entry.timing}, {entry.metres}, {entry.wind_mps},
      {mark.wind_limit_mps}, {mark.offset_seconds}, {mark.official_mark}, {mark.verdict})
    """)
}
