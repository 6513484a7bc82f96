// The meet's tables. The tests check every statement in the program against them.
import server/db
import server/idempotency_sql
import server/jobs_sql
import server/members_sql
import server/session_sql

pub type Migrations {}

// At startup the server runs any of these that it hasn't run before. To change a table, add a step
// at the end, and never edit one that has run.
pub Migrations is db.Schema {
  steps = [
    db.app_id("3472eacfc7a804ee"),
    idempotency_sql.create_table,
    members_sql.create_table,
    session_sql.create_table,
    jobs_sql.create_calls_table,  // Invitations need these two.
    members_sql.create_reset_table,
    db.step(
      "create_event",
      """
        create table event (
          id bigserial primary key,
          name text not null unique,
          kind text not null check (kind in ('sprint', 'jump')),
          distance_m bigint check (distance_m > 0),
          wind_limit_mps numeric(2, 1) not null,
          constraint only_sprints_have_distances check ((kind = 'sprint') = (distance_m is not null)))
        """,
    ),
    db.step(
      "create_hand_offset",
      """
        create table hand_offset (
          distance_m bigint primary key,
          seconds numeric(5, 3) not null check (seconds >= 0))
        """,
    ),
  ]
}
