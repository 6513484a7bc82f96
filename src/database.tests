// The database's own rules, tried with statements that no route would send.
import error
import keys
import sql
import server/scenarios
import server/test_db
import ./scenes {
  FreshMeet, add_jump, add_sprint, breaks_signature_rule, by_hand, hand_time, joined, legal_jump,
  referee, rows_of, rule_broken_by, steps_of, try_correct, try_countersign, try_enter, try_offset,
  try_restore, try_withdraw, with_meet, with_server,
}

with scenarios
with Keys, keys.KeyChecks = scenes.fake_keys()

// Mark 1 is a hand time, mark 2 an automatic time and mark 3 a jump.
fn enter_one_of_each() {
  (rita, sprint, jump) = (referee(), add_sprint("100 m", 100), add_jump("Long jump"))
  _ = try_offset(rita, 100, "0.24")
  automatic_time = `"seconds":10.201,"timing":"automatic","wind_mps":1.0`
  for (event, fields) in [(sprint, hand_time), (sprint, automatic_time), (jump, legal_jump)] {
    expect try_enter(rita, event, fields).status() == 201
  }
}

fn expect_each_breaks_its_rule(changes: [(sql.Statement, Str)]) {
  for (change, rule) in changes { expect rule_broken_by(change) == rule }
}

test "the database itself refuses a wrong verdict, and one official's two signatures" {
  with_server(() => {
    _ = try_enter(referee(), add_jump("Long jump"), `"metres":7.52`)
    expect by_hand("update mark set verdict = 'eligible'") fails error.Error {
      cause: :constraint("verdict_follows_wind"),
      ..,
    }

    expect by_hand(
      "insert into signature select mark_id, official_id, 'countersigned', signed_at from signature"
    ) fails error.Error { cause: :duplicate("signature_pkey"), .. }
  })
}

test "the database refuses a third signature" {
  with_server(() => {
    id = try_enter(joined("ann"), add_jump("Long jump"), legal_jump).int_at("id")
    _ = try_countersign(joined("bo"), id)
    expect by_hand(
      "insert into signature select {id}, id, 'countersigned', now() from st_member where name = 'rita'"
    ) fails error.Error { cause: :duplicate("signature_mark_id_capacity_key"), .. }
  })
}

test "the database refuses an official mark that doesn't follow from what was entered" {
  with_server(() => {
    enter_one_of_each()
    changes: List<sql.Statement> = [
      "update mark set official_mark = 10.43 where id = 1",
      "update mark set official_mark = 10.45 where id = 1",
      "update mark set seconds = 10.201 where id = 1",
      "update mark set offset_seconds = null, official_mark = 10.2 where id = 1",
      "update mark set official_mark = 10.20 where id = 2",
      "update mark set offset_seconds = 0.24 where id = 2",
      "update mark set timing = null where id = 2",
      "update mark set metres = 7.52 where id = 1",
      "update mark set metres = 7.52 where id = 2",
      "update mark set official_mark = 7.53 where id = 3",
      "update mark set metres = null where id = 3",
      "update mark set seconds = 10.2 where id = 3",
    ]
    for change in changes {
      expect by_hand(change) fails error.Error {
        cause: :constraint("official_mark_follows_entry"),
        ..,
      }
    }
  })
}

test "a wrong mark that got past the database is never shown" {
  with_server(() => {
    enter_one_of_each()
    _ = by_hand("alter table mark drop constraint official_mark_follows_entry")
    _ = by_hand("alter table mark disable trigger user")
    _ = by_hand("update mark set official_mark = 10.43 where id = 1")
    _ = by_hand("alter table step disable trigger user")
    _ = by_hand("update step set official_mark = 10.43 where mark_id = 1")

    for path in ["/marks", "/marks/1", "/certified.csv", "/marks/1/history", "/history.csv"] {
      expect referee().get(path).status() == 500
    }
  })
}

test "the database refuses a mark with another event's limit, or another distance's offset" {
  with_server(() => {
    enter_one_of_each()
    _ = add_sprint("Decathlon 100 m", 100, 4.0)  // event 3
    _ = add_sprint("200 m", 200)                 // event 4
    _ = add_sprint("60 m", 60)                   // event 5, which has no offset
    _ = try_offset(referee(), 200, "0.14")
    changes: List<(sql.Statement, Str)> = [
      ("update mark set wind_limit_mps = 4.0 where id = 1", "mark_suits_its_event"),
      ("update mark set event_id = 3 where id = 1", "mark_suits_its_event"),
      ("update mark set event_id = 2 where id = 2", "mark_suits_its_event"),
      ("update mark set event_id = 1 where id = 3", "mark_suits_its_event"),
      ("update event set wind_limit_mps = 0.5 where id = 2", "mark_suits_its_event"),
      (
        "update mark set offset_seconds = 0.14, official_mark = 10.34 where id = 1",
        "offset_is_for_its_distance",
      ),
      ("update mark set event_id = 4 where id = 1", "offset_is_for_its_distance"),
      ("update mark set event_id = 5 where id = 1", "offset_is_for_its_distance"),
      ("update event set distance_m = 200 where id = 1", "offset_is_for_its_distance"),
      ("delete from hand_offset where distance_m = 100", "offset_is_for_its_distance"),
    ]
    expect_each_breaks_its_rule(changes)
  })
}

test "the database refuses to alter or lose a step, or to change a mark without one" {
  with_server(() => {
    enter_one_of_each()
    _ = joined("ann")
    changes: List<(sql.Statement, Str)> = [
      ("update step set athlete = 'Bea' where step = 1", "step_is_never_altered"),
      ("delete from step where step = 3", "step_is_never_lost"),
      (
        "insert into signature select 1, id, 'countersigned', now() from st_member where name = 'ann'",
        "signature_has_a_signing_step",
      ),
      ("update mark set athlete = 'Bea' where id = 1", "revision_has_its_step"),
      ("update mark set athlete = 'Bea', revision = 2 where id = 1", "revision_has_its_step"),
      (
        "with unsigned as (delete from signature where mark_id = 1) delete from mark where id = 1",
        "mark_goes_with_its_step",
      ),
    ]
    expect_each_breaks_its_rule(changes)
  })
}

test "the database doesn't take an old withdrawal or restoration for another change's step" {
  with_meet(meet => {
    for id in 1..=2 {
      _ = try_enter(meet.ann, meet.jump, legal_jump)
      _ = try_withdraw(meet.rita, id)
      expect try_restore(meet.rita, id).status() == 200
    }

    _ = try_withdraw(meet.rita, 2)
    changes: List<(sql.Statement, Str)> = [
      (
        "with unsigned as (delete from signature where mark_id = 1) delete from mark where id = 1",
        "mark_goes_with_its_step",
      ),
      (
        """
          insert into mark (
            id, revision, event_id, athlete, metres, wind_mps, wind_limit_mps, official_mark, verdict)
          values (2, 1, 1, 'Ada', 7.52, 1.0, 2.0, 7.52, 'eligible')
          """,
        "mark_comes_with_its_step",
      ),
      (
        """
          with unsigned as (delete from signature where mark_id = 1 returning mark_id)
          insert into signature
          select mark_id, official_id, 'entered', at from step join unsigned using (mark_id)
          where action = 'restored'
          """,
        "signature_has_a_signing_step",
      ),
    ]
    expect_each_breaks_its_rule(changes)

    expect by_hand("""
      insert into step (
        step, mark_id, action, official_id, at, revision, event_id, event, athlete, wind_limit_mps,
        official_mark, verdict)
      select 99, mark_id, action, official_id, at, revision, event_id, event, athlete, wind_limit_mps,
        official_mark, verdict
      from step where step = 1
      """) fails error.Error { cause: :duplicate("step_mark_id_revision_action_key"), .. }
  })
}

// ## Signatures that are changed by hand

test "the database refuses to move, alter or delete a signature without its mark's own step" {
  with_meet(meet => {
    (rita, cleo) = (meet.rita, joined("cleo", "clerk"))
    for _ in 0..2 { _ = try_enter(meet.ann, meet.jump, legal_jump) }
    _ = try_countersign(meet.bo, 1)
    downloads = ["/certified.csv", "/history.csv"]
    before = downloads.map(path => cleo.get(path).body)
    changes: List<sql.Statement> = [
      "update signature set mark_id = 2 where capacity = 'countersigned'",
      """
        update signature set official_id = (select id from st_member where name = 'cleo')
        where capacity = 'countersigned'
        """,
      "update signature set signed_at = signed_at + interval '1 second' where capacity = 'countersigned'",
      "delete from signature where capacity = 'countersigned'",
      "delete from signature where mark_id = 2",
    ]
    for change in changes { expect breaks_signature_rule(change) }
    expect downloads.map(path => cleo.get(path).body) == before

    _ = try_correct(rita, 1, 1, meet.jump, legal_jump)
    _ = try_countersign(meet.bo, 1, 2)
    _ = try_withdraw(rita, 1, 2)
    _ = try_restore(rita, 1, 2)
    expect steps_of(cleo, 1, "step action")[2..]
      == ["4|corrected", "5|countersigned", "6|withdrawn", "7|restored"]
    expect rows_of(cleo, "/certified.csv", "id entered_by countersigned_by") == ["1|rita|bo"]
    expect breaks_signature_rule("delete from signature where capacity = 'countersigned'")
  })
}

// Gives marks 1 to 7 each another kind of past, and leaves mark 8 withdrawn.
fn enter_marks_of_each_past(meet: FreshMeet) {
  for _ in 1..=8 { _ = try_enter(meet.ann, meet.jump, legal_jump) }
  for id in [2, 4, 7] { expect try_countersign(meet.bo, id).status() == 200 }
  for (by, id) in [(meet.ann, 3), (meet.rita, 4), (meet.bo, 5), (meet.bo, 6), (meet.bo, 8)] {
    expect try_correct(by, id, 1, meet.jump, legal_jump).status() == 200
  }

  expect try_countersign(meet.ann, 5, 2).status() == 200
  for (id, revision) in [(6, 2), (7, 1), (8, 2)] {
    expect try_withdraw(meet.rita, id, revision).status() == 204
    if id != 8 { expect try_restore(meet.rita, id, revision).status() == 200 }
  }
}

fn changes_to_signature(id: Int, capacity: Str) -> List<sql.Statement> {
  var changes: List<sql.Statement> = [
    "delete from signature where mark_id = {id} and capacity = {capacity}",
    "delete from signature where mark_id = {id}",
    "update signature set signed_at = '2027-01-01Z' where mark_id = {id} and capacity = {capacity}",
    "update signature set capacity = {capacity} where mark_id = {id}",
    """
      with unsigned as (delete from signature where mark_id = {id})
      update mark set id = 8, revision = 2 where id = {id}
      """,
  ]
  for name in ["ann", "bo", "rita"] {
    changes.push("""
      update signature set official_id = (select id from st_member where name = {name})
      where mark_id = {id} and capacity = {capacity}
      """)
  }

  for other in 1..=8 {
    changes.push(
      "update signature set mark_id = {other} where mark_id = {id} and capacity = {capacity}"
    )
  }

  changes
}

fn signatures() -> List<List<Text?>> { test_db.rows("select * from signature order by 1, 2") }

test "no statement changes a signature without a step, whatever its mark's past" {
  with_meet(meet => {
    enter_marks_of_each_past(meet)
    var changes: List<sql.Statement> = ["truncate signature", "truncate mark cascade"]
    for id in 1..=7 {
      for capacity in ["entered", "countersigned"] { changes += changes_to_signature(id, capacity) }
    }

    before = signatures()
    for change in changes {
      _ = by_hand(change) catch _ { 0 }
      expect signatures() == before
    }
  })
}

// Withdraws mark 2 with its step, and deletes the signatures of the marks in `unsigned`.
fn withdrawal_by_hand(unsigned: [Int]) -> sql.Statement {
  """
    with unsigned as (delete from signature where mark_id = any({unsigned})),
      gone as (delete from mark where id = 2)
    insert into step (
      step, mark_id, action, official_id, at, revision, event_id, event, athlete, wind_limit_mps,
      official_mark, verdict)
    select 99, mark_id, 'withdrawn', official_id, at, revision, event_id, event, athlete,
      wind_limit_mps, official_mark, verdict
    from step where step = 2
    """
}

test "one mark's step doesn't cover another's signatures" {
  with_meet(meet => {
    enter_marks_of_each_past(meet)
    for other in [1, 3, 4, 5, 6, 7] { expect breaks_signature_rule(withdrawal_by_hand([2, other])) }
    expect by_hand(withdrawal_by_hand([2])) == 1
  })
}
