// Starts the server on a meet that an older version began.
import keys
import sql
import server/db { Schema }
import server/scenarios { start }
import server/test_db
import ./database
import ./main
import ./scenes {
  breaks_signature_rule, joined, legal_jump, referee, rows_of, steps_of, try_correct,
  try_countersign, try_restore, try_withdraw,
}

with scenarios
with Keys, keys.KeyChecks = scenes.fake_keys()

const migrations_before_history = 15
const migrations_before_restoring = 22
const migrations_before_guarding_signatures = 28

// Ann and Bo are only invited, so that a scene can invite them again and sign in as them.
const old_set_up: Sql = """
  insert into st_member (id, name, login_name, role, stamp, login)
  values ('m1', 'ann', 'ann', 1, 'unset$', 'invited'), ('m2', 'bo', 'bo', 1, 'unset$', 'invited');
  insert into event (name, kind, distance_m, wind_limit_mps)
  values ('LJ', 'jump', null, 2.0), ('100 m', 'sprint', 100, 2.0);
  insert into hand_offset values (100, 0.24)
  """

fn with_old_meet(marks: Sql, scene: fn(), migrations: Int = migrations_before_history) {
  test_db.run(
    main.main,
    database.Migrations.steps[..migrations],
    settings: scenes.first_referee,
    inserts: [old_set_up, marks],
    scene,
  )
}

// Ann entered two jumps, Bo corrected the second, and then he countersigned the first.
const two_jumps: Sql = """
  insert into mark (revision, event_id, athlete, metres, wind_mps, wind_limit_mps, official_mark, verdict)
  values (1, 1, 'Ada', 7.50, 1.0, 2.0, 7.50, 'eligible'), (2, 1, 'Bea', 7.40, 1.0, 2.0, 7.40, 'eligible');
  insert into signature values
    (1, 'm2', 'countersigned', '2027-03-01 08:03Z'),
    (2, 'm2', 'entered', '2027-03-01 08:02Z'),
    (1, 'm1', 'entered', '2027-03-01 08:00Z')
  """

test "each signature that stands becomes a step, once" {
  with_old_meet(two_jumps, () => {
    names = "step action by at revision reason changed list"
    for _ in 0..2 {
      expect steps_of(referee(), 1, names) == [
        "1|entered|ann|2027-03-01T08:00:00.000Z|1|-|-|-",
        "3|countersigned|bo|2027-03-01T08:03:00.000Z|1|-|-|added",
      ]
      expect steps_of(referee(), 2, names) == ["2|corrected|bo|2027-03-01T08:02:00.000Z|2|-|-|-"]
      start([])
    }

    expect try_countersign(joined("ann"), 2, 2).text_at("status") == "certified"
    expect steps_of(referee(), 2, "step action list") == ["2|corrected|-", "4|countersigned|added"]
  })
}

// A slow clock timed the first's countersignature, and the second's two signatures are tied.
const two_rejected_times: Sql = """
  insert into mark (
    revision, event_id, athlete, seconds, timing, wind_mps, wind_limit_mps, offset_seconds,
    official_mark, verdict)
  values
    (1, 2, 'Ada', 10.2, 'hand', 2.1, 2.0, 0.24, 10.44, 'wind_assisted'),
    (3, 2, 'Bea', 10.201, 'automatic', null, 2.0, null, 10.21, 'wind_missing');
  insert into signature values
    (1, 'm2', 'countersigned', '2027-03-01 08:00Z'),
    (1, 'm1', 'entered', '2027-03-01 08:02Z'),
    (2, 'm1', 'countersigned', '2027-03-01 08:01Z'),
    (2, 'm2', 'entered', '2027-03-01 08:01Z')
  """

test "an old mark's steps have its values, and its entry comes first whatever the clocks said" {
  with_old_meet(two_rejected_times, () => {
    rita = referee()
    names =
      "step action list event athlete official_mark verdict wind_mps timing seconds offset_seconds"
    expect steps_of(rita, 1, names) == [
      "3|entered|-|100 m|Ada|10.44|wind_assisted|2.1|hand|10.200|0.240",
      "4|countersigned|-|100 m|Ada|10.44|wind_assisted|2.1|hand|10.200|0.240",
    ]
    expect steps_of(rita, 2, names) == [
      "1|corrected|-|100 m|Bea|10.21|wind_missing|-|automatic|10.201|-",
      "2|countersigned|-|100 m|Bea|10.21|wind_missing|-|automatic|10.201|-",
    ]

    // Its first two revisions are unknown, but the third is in its history.
    expect rita.get("/marks/2").json_at("was_rejected") == "false"
    expect try_correct(rita, 2, 3, 1, legal_jump).json_at("was_rejected") == "true"
  })
}

test "a mark from before history was kept is restored with the signatures that it had" {
  with_old_meet(two_rejected_times, () => {
    rita = referee()
    before = rita.get("/certified.csv?include_rejected=true").body
    for (id, revision) in [(1, 1), (2, 3)] {
      shown = rita.get("/marks/{id}").body
      expect try_withdraw(rita, id, revision).status() == 204
      expect try_restore(rita, id, revision).body == shown
    }

    expect rita.get("/certified.csv?include_rejected=true").body == before
  })
}

const withdrawn_jump: Sql = """
  insert into step (
    step, mark_id, action, official_id, at, reason, revision, list, event_id, event, athlete, metres,
    wind_mps, wind_limit_mps, official_mark, verdict)
  select step, nextval, action, id, at::timestamptz, reason, 1, list, 1, 'LJ', 'Ada', 7.50, 1.0, 2.0, 7.50, 'eligible'
  from nextval('mark_id_seq'), (values
    (1, 'entered', 'm1', '2027-03-01 08:00Z', null, null),
    (2, 'countersigned', 'm2', '2027-03-01 08:01Z', null, 'added'),
    (3, 'withdrawn', 'm2', '2027-03-01 08:02Z', 'Foul', 'removed')
  ) taken (step, action, id, at, reason, list);
  update step_counter set last_step = 3
  """

test "a mark that was withdrawn when that was final can be restored" {
  with_old_meet(withdrawn_jump, migrations: migrations_before_restoring, scene: () => {
    rita = referee()
    restored = try_restore(rita, 1)
    expect "entered_by entered_at countersigned_by countersigned_at".words()
        .map(name => restored.text_at(name))
      == ["ann", "2027-03-01T08:00:00.000Z", "bo", "2027-03-01T08:01:00.000Z"]
    expect steps_of(rita, 1, "step action list")[3] == "4|restored|added"
  })
}

test "the signatures of a meet that's under way are guarded too" {
  with_old_meet(two_jumps, () => {
    expect breaks_signature_rule("delete from signature where capacity = 'countersigned'")
    expect breaks_signature_rule("delete from signature where mark_id = 2")
    expect breaks_signature_rule("update signature set signed_at = now() where mark_id = 2")
  })
}

// Ann entered two jumps, and Bo countersigned the first. His signature was then moved by hand.
const moved_signature: Sql = """
  insert into step (
    step, mark_id, action, official_id, at, revision, event_id, event, athlete, metres, wind_mps,
    wind_limit_mps, official_mark, verdict)
  select id, id, 'entered', 'm1', '2027-03-01 08:00Z', 1, 1, 'LJ', 'Ada', 7.50, 1.0, 2.0, 7.50, 'eligible'
  from generate_series(1, 2) id;
  insert into mark (revision, event_id, athlete, metres, wind_mps, wind_limit_mps, official_mark, verdict)
  select 1, 1, 'Ada', 7.50, 1.0, 2.0, 7.50, 'eligible' from step;
  insert into step (
    step, mark_id, action, official_id, at, revision, list, event_id, event, athlete, metres,
    wind_mps, wind_limit_mps, official_mark, verdict)
  values (3, 1, 'countersigned', 'm2', '2027-03-01 08:01Z', 1, 'added', 1, 'LJ', 'Ada', 7.50, 1.0, 2.0, 7.50, 'eligible');
  update step_counter set last_step = 3;
  insert into signature select mark_id, official_id, action, at from step;
  update signature set mark_id = 2 where capacity = 'countersigned'
  """

test "a meet whose signature was moved still starts, and its marks can be put right" {
  with_old_meet(moved_signature, migrations: migrations_before_guarding_signatures, scene: () => {
    expect breaks_signature_rule("delete from signature where capacity = 'countersigned'")
    for id in 1..=2 {
      expect try_correct(referee(), id, 1, 1, legal_jump).text_at("status") == "pending"
      expect try_countersign(joined("official {id}"), id, 2).text_at("status") == "certified"
    }
  })
}

// Ann entered a jump and corrected it, when a name or a reason could be just U+200B.
const invisible_jump: Sql = """
  update event set name = chr(8203) where id = 1;
  insert into step (
    step, mark_id, action, official_id, at, revision, event_id, event, athlete, metres, wind_mps,
    wind_limit_mps, official_mark, verdict)
  values (1, 1, 'entered', 'm1', '2027-03-01 08:00Z', 1, 1, chr(8203), chr(8203), 7.50, 1.0, 2.0, 7.50, 'eligible');
  insert into mark (revision, event_id, athlete, metres, wind_mps, wind_limit_mps, official_mark, verdict)
  values (1, 1, chr(8203), 7.50, 1.0, 2.0, 7.50, 'eligible');
  insert into step (
    step, mark_id, action, official_id, at, reason, revision, changed, event_id, event, athlete,
    metres, wind_mps, wind_limit_mps, official_mark, verdict)
  values (
    2, 1, 'corrected', 'm1', '2027-03-01 08:01Z', chr(8203), 2, array['metres'], 1, chr(8203),
    chr(8203), 7.45, 1.0, 2.0, 7.45, 'eligible');
  update mark set revision = 2, metres = 7.45, official_mark = 7.45;
  insert into signature values (1, 'm1', 'entered', '2027-03-01 08:01Z');
  update step_counter set last_step = 2
  """

test "a mark whose name and reason can't be seen is still read, signed, withdrawn and restored" {
  with_old_meet(invisible_jump, migrations: migrations_before_guarding_signatures, scene: () => {
    (rita, unseen) = (referee(), "\u{200b}")
    for field in ["event", "athlete", "reason"] {
      expect rita.get("/marks/1").text_at(field) == unseen
    }

    expect steps_of(rita, 1, "athlete reason metres")
      == ["{unseen}|-|7.50", "{unseen}|{unseen}|7.45"]
    expect rita.get("/events").text_at("items.0.name") == unseen

    expect try_countersign(joined("bo"), 1, 2).text_at("status") == "certified"
    expect try_withdraw(rita, 1, 2, "Foul").status() == 204
    expect try_restore(rita, 1, 2, "Appeal upheld").status() == 200
    expect rows_of(rita, "/certified.csv", "id athlete") == ["1|{unseen}"]
    expect rows_of(rita, "/history.csv", "step").size == 5
    for capacity in ["entered", "countersigned"] {
      expect breaks_signature_rule("delete from signature where capacity = {capacity}")
    }
  })
}
