// A step records one change to a mark. It holds the mark's values itself, so it outlasts the mark,
// its event and its offset.
import json { Json }
import sql { Row }
import server/db { Tx }
import server/row
import ./access
import ./judging { Entry, Mark }

pub type Action = entered | countersigned | corrected | withdrawn | restored
pub Action is Json
pub Action is Row

// An entry's fields, in the order in which a correction lists those that it changed.
pub type Field = event_id | athlete | seconds | timing | metres | wind_mps
pub Field is Json
pub Field is Row

pub fn changed_fields(before: Entry, after: Entry) -> List<Field> {
  claim result.is_empty() == (before == after)

  Field.all.filter(field => match field {
    :event_id => before.event_id != after.event_id
    :athlete => before.athlete != after.athlete
    :seconds => before.seconds != after.seconds
    :timing => before.timing != after.timing
    :metres => before.metres != after.metres
    :wind_mps => before.wind_mps != after.wind_mps
  })
}

// What a step did to the clerk's ordinary list.
pub type ListChange = added | removed
pub ListChange is Json
pub ListChange is Row

pub data Step is Row {
  action: Action,
  official_id: Text,
  at: Moment,
  reason: Text? = none,  // A saved one may not be a `wording.Reason`.
  revision: Int,
  changed: List<Field>? = none,
  list: ListChange?,
  mark: Mark,
}

// A step as it's stored, with its number and the name that its event had.
pub data Recorded is Row { step: Int, mark_id: Int, event: Text, change: Step }

// Call this in the transaction that changes the mark.
//
// A sequence would leave gaps, and could commit a step behind one that the clerk has already seen.
// The counter's row stays locked until the commit, so the numbers are committed in order.
pub fn record(edit tx: Tx, mark_id: Int, change: Step) {
  event_id = change.mark.entry.event_id
  event = row.required(tx.one<Text>("select name from {access.events()} where id = {event_id}"))
  step = row.required(
    tx.execute_one<Int>(
      "update {access.step_counter()} set last_step = last_step + 1 returning last_step"
    )
  )
  tx.insert(access.steps_to_add(), Recorded { step, mark_id, event, change })
}

// The last two steps at which a mark was signed, newest first. A revision has no more.
pub type Signings = List<Step>
  where it.size <= 2 and it.all(step => step.action is :entered | :countersigned | :corrected)

pub fn last_signings(edit tx: Tx, mark_id: Int) -> Signings {
  // allow(slow-guard): it checks two rows at most.
  tx.all<Step>("""
    select * from {access.steps()}
    where mark_id = {mark_id} and action in ('entered', 'countersigned', 'corrected')
    order by revision desc, step desc limit 2
    """)
}
