// Who is calling, and which tables they may reach.
import json { Json }
import sql
import server/http { Staff }
import server/members
import server/members_sql
import server/row_ids
import server/tables
import server/verbs

// ## Callers

// In order of rank, since the library knows a role by its number. Each may do all that the ones
// before it may. A clerk reads the certified list and the history, and an official enters, corrects
// and countersigns marks. A referee sets up the meet and its people, and withdraws and restores
// marks.
pub type Role = clerk | official | referee
pub Role is Json

const official_rank = 1
expect official_rank == Int(Role.official)

// A handler's first parameter is one of these, or a `SignedIn` if a clerk may call it too.
pub type Official = verbs.HasRole<Text, official_rank>
pub type Referee = Staff<Text>

pub fn is_referee(role: Int) -> Bool { role >= Int(Role.referee) }

// The tablets are shared, so a session that's forgotten on one has to end soon by itself.
pub const accounts = members_sql.Accounts {
  options: members.Options {
    lifetime: 24h,
    idle_timeout: 1h,
    max_sessions_per_member: 20,
    record_devices: true,
  },
}

// ## Tables
// The whole team shares the meet's rows, so a caller's role is all that limits them.

pub type Events {}

Events is tables.Shared {
  name = "event"
  fixed = ["kind", "distance_m", "wind_limit_mps"]
}

pub Events is row_ids.Table {
  Key = Int
  fn column() -> row_ids.Column { Events.whole().ids_in("id") }
}

pub fn events() -> sql.Rows<Events> { Events.rows().read_only() }
pub fn events_to_edit(_: Referee) -> sql.Writable<Events, sql.Everyone> { Events.rows() }

pub type Offsets {}
Offsets is tables.Shared { name = "hand_offset" }

pub fn offsets() -> sql.Rows<Offsets> { Offsets.rows().read_only() }
pub fn offsets_to_edit(_: Referee) -> sql.Writable<Offsets, sql.Everyone> { Offsets.rows() }

// These two can only be read from here. `decisions.update` writes them.

pub type Marks {}
Marks is tables.Shared { name = "mark" }

pub fn marks() -> sql.Rows<Marks> { Marks.rows().read_only() }

pub type Signatures {}
Signatures is tables.Shared { name = "signature" }

pub fn signatures() -> sql.Rows<Signatures> { Signatures.rows().read_only() }

// Only steps.stet may write these two, as package.stet says.

pub type Steps {}
Steps is tables.Shared { name = "step" }

pub fn steps() -> sql.Rows<Steps> { Steps.rows().read_only() }
pub fn steps_to_add() -> sql.Writable<Steps, sql.Everyone> { Steps.rows() }

pub type StepCounter {}
StepCounter is tables.Shared { name = "step_counter" }

pub fn step_counter() -> sql.Writable<StepCounter, sql.Everyone> { StepCounter.rows() }
