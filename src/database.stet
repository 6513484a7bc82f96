// The meet's tables. The tests check every statement in the program against them.
//
// Besides the tables' keys and their checks on single columns, these rules are in force once every
// migration has run. Keep this list up to date when you add or drop one.
//
//   event        only_sprints_have_distances
//   hand_offset  offset_in_use_is_fixed
//   mark         verdict_follows_wind, official_mark_follows_entry
//                mark_suits_its_event, offset_is_for_its_distance
//                mark_comes_with_its_step, revision_has_its_step, mark_goes_with_its_step
//   signature    signature_has_a_signing_step, signature_changes_with_its_step,
//                signature_goes_with_its_step
//   step         step_is_never_altered, step_is_never_lost
//                step_mark_id_revision_action_key, as `allow_restored_steps` left it
import server/db
import server/db_group
import server/db_rules
import server/idempotency_sql
import server/jobs_sql
import server/members_sql
import server/session_sql

pub type Migrations {}

// At startup the server runs any of these that it hasn't run before. To change a table, add a
// migration at the end, and never edit one that has run.
pub Migrations is db.Schema {
  steps = [
    db.app_id("3472eacfc7a804ee"),
    idempotency_sql.create_table,
    members_sql.create_table,
    session_sql.create_table,
    jobs_sql.create_calls_table,  // Invitations need these two.
    members_sql.create_reset_table,
    db.step(
      "create_event",
      """
        create table event (
          id bigserial primary key,
          name text not null unique,
          kind text not null check (kind in ('sprint', 'jump')),
          distance_m bigint check (distance_m > 0),
          wind_limit_mps numeric(2, 1) not null,
          constraint only_sprints_have_distances check ((kind = 'sprint') = (distance_m is not null)))
        """,
    ),
    db.step(
      "create_hand_offset",
      """
        create table hand_offset (
          distance_m bigint primary key,
          seconds numeric(5, 3) not null check (seconds >= 0))
        """,
    ),
    db_group.create_table,
    db.step(
      "create_mark",
      """
        create table mark (
          id bigserial primary key,
          revision bigint not null,
          event_id bigint not null references event,
          athlete text not null,
          seconds numeric(8, 3),
          timing text check (timing in ('automatic', 'hand')),
          metres numeric(6, 2),
          wind_mps numeric(3, 1),
          wind_limit_mps numeric(2, 1) not null,
          offset_seconds numeric(5, 3),
          official_mark numeric(7, 2) not null,
          verdict text not null,
          constraint verdict_follows_wind check (verdict = case
            when wind_mps is null then 'wind_missing'
            when wind_mps <= wind_limit_mps then 'eligible'
            else 'wind_assisted' end));
        create index mark_by_event on mark (event_id, id);
        create table signature (
          mark_id bigint not null references mark,
          official_id text not null references st_member,
          capacity text not null check (capacity in ('entered', 'countersigned')),
          signed_at timestamptz not null,
          primary key (mark_id, official_id),
          unique (mark_id, capacity))
        """,
    ),
    db_rules.on_update(
      "offset_in_use_is_fixed",
      "hand_offset",
      """
        new.seconds = old.seconds or not exists (
          select 1 from mark join event on event.id = mark.event_id
          where event.distance_m = old.distance_m and mark.timing = 'hand')
        """,
      message: "Hand times have been converted with that offset, so withdraw them first.",
    ),
    // A check passes if it's null, so this one says `is true`.
    db.step(
      "official_mark_follows_entry",
      """
        alter table mark add constraint official_mark_follows_entry check ((case
          when timing = 'hand' then
            metres is null and official_mark = ceil((seconds + offset_seconds) * 100) / 100
          when timing = 'automatic' then
            metres is null and offset_seconds is null and official_mark = ceil(seconds * 100) / 100
          else seconds is null and offset_seconds is null and official_mark = metres end) is true)
        """,
    ).ignorable(),
    // No proof sees which event and offset a query finds, so the database checks those.
    db.step("index_event_by_distance", "create index event_by_distance on event (distance_m)"),
    db_rules.always(
      "mark_suits_its_event",
      "mark",
      """
        exists (
          select 1 from event
          where event.id = mark.event_id and event.wind_limit_mps = mark.wind_limit_mps
            and (event.kind = 'jump') = (mark.timing is null))
        """,
    ).ignorable(),
    db_rules.always(
      "offset_is_for_its_distance",
      "mark",
      """
        offset_seconds is null or offset_seconds = (
          select hand_offset.seconds
          from event join hand_offset on hand_offset.distance_m = event.distance_m
          where event.id = mark.event_id)
        """,
    ).ignorable(),
    // A step refers to no mark or event, since it outlasts them. An older build would change marks
    // without their steps, so it mustn't start.
    db.step(
      "create_step",
      """
        create table step (
          step bigint primary key,
          mark_id bigint not null,
          action text not null check (action in ('entered', 'countersigned', 'corrected', 'withdrawn')),
          official_id text not null references st_member,
          at timestamptz not null,
          reason text,
          revision bigint not null,
          changed text[],
          list text check (list in ('added', 'removed')),
          event_id bigint not null,
          event text not null,
          athlete text not null,
          seconds numeric(8, 3),
          timing text,
          metres numeric(6, 2),
          wind_mps numeric(3, 1),
          wind_limit_mps numeric(2, 1) not null,
          offset_seconds numeric(5, 3),
          official_mark numeric(7, 2) not null,
          verdict text not null,
          unique (mark_id, revision, action));
        create table step_counter (last_step bigint not null);
        insert into step_counter values (0)
        """,
    ).block_rollback(),
    db_rules.on_update("step_is_never_altered", "step", "false"),
    db_rules.on_delete("step_is_never_lost", "step", "false"),
    // Dropped below, in favor of `signature_has_a_signing_step`.
    db_rules.on_insert(
      "signature_has_its_step",
      "signature",
      """
        exists (
          select 1 from mark join step on step.mark_id = mark.id and step.revision = mark.revision
          where mark.id = new.mark_id and step.official_id = new.official_id
            and step.at = new.signed_at
            and (step.action = 'countersigned') = (new.capacity = 'countersigned'))
        """,
    ),
    db_rules.on_update(
      "revision_has_its_step",
      "mark",
      """
        new.revision > old.revision and exists (
          select 1 from step
          where step.mark_id = new.id and step.revision = new.revision and step.action = 'corrected')
        """,
    ),
    // Dropped below, in favor of `mark_goes_with_its_step`.
    db_rules.on_delete(
      "withdrawal_has_its_step",
      "mark",
      "exists (select 1 from step where step.mark_id = old.id and step.action = 'withdrawn')",
    ),
    // This follows the rules above, so that an older build that's still serving can't change a mark
    // once it has run. Two servers' clocks may differ, so a countersignature is never put before
    // its own entry.
    db.step(
      "make_steps_of_signatures",
      """
        insert into step (
          step, mark_id, action, official_id, at, revision, list, event_id, event, athlete, seconds,
          timing, metres, wind_mps, wind_limit_mps, offset_seconds, official_mark, verdict)
        select
          row_number() over (order by
            greatest(signature.signed_at, entry.signed_at), signature.capacity = 'countersigned', mark.id),
          mark.id,
          case when signature.capacity = 'entered' and mark.revision > 1
            then 'corrected' else signature.capacity end,
          signature.official_id, signature.signed_at, mark.revision,
          case when signature.capacity = 'countersigned' and mark.verdict = 'eligible' then 'added' end,
          mark.event_id, event.name, mark.athlete, mark.seconds, mark.timing, mark.metres,
          mark.wind_mps, mark.wind_limit_mps, mark.offset_seconds, mark.official_mark, mark.verdict
        from signature
        join mark on mark.id = signature.mark_id
        join event on event.id = mark.event_id
        join signature entry on entry.mark_id = mark.id and entry.capacity = 'entered';
        update step_counter set last_step = (select count(*) from step)
        """,
    ),
    // A revision can be withdrawn and restored many times, but its other steps still happen once.
    // An older build can't read the new action, so it mustn't start.
    db.step(
      "allow_restored_steps",
      """
        alter table step
          drop constraint step_action_check,
          add constraint step_action_check
            check (action in ('entered', 'countersigned', 'corrected', 'withdrawn', 'restored')),
          drop constraint step_mark_id_revision_action_key;
        create unique index step_mark_id_revision_action_key on step (
          mark_id, revision, action, (case when action in ('withdrawn', 'restored') then step else 0 end))
        """,
    ).block_rollback(),
    // A mark can now come and go many times, so only its last step accounts for that.
    db_rules.on_insert(
      "mark_comes_with_its_step",
      "mark",
      """
        (select step.action in ('entered', 'restored') and step.revision = new.revision
          from step where step.mark_id = new.id order by step.step desc limit 1)
        """,
    ),
    db_rules.on_delete(
      "mark_goes_with_its_step",
      "mark",
      """
        (select step.action = 'withdrawn'
          from step where step.mark_id = old.id order by step.step desc limit 1)
        """,
    ),
    db_rules.drop("withdrawal_has_its_step"),
    // Withdrawing or restoring a mark isn't signing it.
    db_rules.on_insert(
      "signature_has_a_signing_step",
      "signature",
      """
        exists (
          select 1 from mark join step on step.mark_id = mark.id and step.revision = mark.revision
          where mark.id = new.mark_id and step.official_id = new.official_id
            and step.at = new.signed_at
            and new.capacity = case when step.action = 'corrected' then 'entered' else step.action end)
        """,
    ),
    db_rules.drop("signature_has_its_step"),
    // A correction leaves just its maker's signature, and a withdrawal leaves none. These two are
    // about changes, and not about the stored rows, so a meet that's been tampered with still
    // starts.
    db_rules.on_update(
      "signature_changes_with_its_step",
      "signature",
      """
        new.mark_id = old.mark_id and new.capacity = 'entered' and (
          select step.action = 'corrected' and step.official_id = new.official_id
            and step.at = new.signed_at
          from step where step.mark_id = old.mark_id order by step.step desc limit 1)
        """,
    ).ignorable(),
    db_rules.on_delete(
      "signature_goes_with_its_step",
      "signature",
      """
        (select case step.action
            when 'withdrawn' then not exists (select 1 from mark where mark.id = old.mark_id)
            when 'corrected' then exists (
              select 1 from signature kept join mark on mark.id = kept.mark_id
              where kept.mark_id = old.mark_id and mark.revision = step.revision
                and kept.official_id = step.official_id and kept.signed_at = step.at)
            end
          from step where step.mark_id = old.mark_id order by step.step desc limit 1)
        """,
    ).ignorable(),
  ]
}
