// The meet's set-up: its events, and the hand-time offset for each sprint distance.
import error
import json { Json }
import sql { Row }
import server/db { Page, Tx }
import server/http { Created }
import server/owned
import server/row_ids { Id }
import server/verbs { Verbs }
import ./access { Events, Official, Referee }
import ./athletics { Discipline, Offset, WindLimit }
import ./wording { EventName }

pub fn add_routes(edit router: http.Router<Text>) {
  router.read("GET /events", list_events)
  router.change("POST /events", add_event)
  router.change("DELETE /events/:id", remove_event)
  router.read("GET /offsets", list_offsets)
  router.change("PUT /offsets/:distance_m", set_offset)
}

type Distance = Int where 1 <= it <= 10_000

data Event is Json, Row {
  id: Id<Events>,
  name: Text,
  kind: Discipline,
  distance_m: Int?,
  wind_limit_mps: WindLimit,
}

fn list_events(_: Official, paging: owned.Wanted<500>) -> Page<Event> {
  db.page<Event>(access.events(), "id", paging.page())
}

data NewEvent is Json {
  name: EventName,
  kind: Discipline,
  distance_m: Distance?,
  wind_limit_mps: WindLimit,
}

// An event can't be edited, so a signed verdict always agrees with its event's limit.
pub fn add_event(referee: Referee, edit tx: Tx, new: NewEvent) -> Created<Event> {
  error.check(
    (new.kind == :sprint) == (new.distance_m is not none),
    "a sprint needs a distance_m, and a jump has none",
  )

  Created(
    tx.execute_one<Event>("""
      insert into {access.events_to_edit(referee)} (name, kind, distance_m, wind_limit_mps)
      values ({new.name}, {new.kind}, {new.distance_m}, {new.wind_limit_mps})
      on conflict (name) do nothing returning *
      """)
      else fail error.conflict("another event has that name", code: "name_taken")
  )
}

pub fn remove_event(referee: Referee, edit tx: Tx, id: Int) {
  tx.must_change("delete from {access.events_to_edit(referee)} where id = {id}")
}

data HandOffset is Json, Row { distance_m: Int, seconds: Offset }

fn list_offsets(_: Official, paging: owned.Wanted<500>) -> Page<HandOffset> {
  db.page<HandOffset>(access.offsets(), "distance_m", paging.page())
}

data NewOffset is Json { seconds: Offset }

pub fn set_offset(
  referee: Referee,
  edit tx: Tx,
  distance_m: Distance,
  new: NewOffset,
) -> HandOffset {
  tx.execute("""
    insert into {access.offsets_to_edit(referee)} (distance_m, seconds)
    values ({distance_m}, {new.seconds})
    on conflict (distance_m) do update set seconds = excluded.seconds
    """)
  HandOffset { distance_m, seconds: new.seconds }
}
