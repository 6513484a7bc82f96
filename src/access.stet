// Who is calling, and which tables they may reach.
import json { Json }
import server/members
import server/members_sql

// In order of rank, since the library knows a role by its number. Each may do all that the ones
// before it may. A clerk only downloads the certified list, an official signs decisions, and a
// referee also sets up the meet.
pub type Role = clerk | official | referee
pub Role is Json

// The tablets are shared, so a session that's forgotten on one has to end soon by itself.
pub const accounts = members_sql.Accounts {
  options: members.Options { lifetime: 24h, idle_timeout: 1h, record_devices: true },
}
