// Who skates each program. These routes are for its skaters as well as its coach.
import error
import json { Json }
import sql { Row }
import server/db { Page, Tx }
import server/http { SignedIn }
import server/owned
import server/row
import server/row_ids { Id }
import server/verbs { Verbs }
import ./access { Coach, Programs }
import ./drafts { Status }
import ./fields

pub fn add_routes(edit router: http.Router<Text>) {
  router.read("GET /programs", list)
  router.query("GET /programs/:id", find)
  router.change("PUT /programs/:id/skaters", set_skaters)
}

pub data Overview is Row {
  id: Id<Programs>,
  name: Text,
  status: Status,
  latest_version: Int?,
  lead_id: Int?,
  follow_id: Int?,
}

pub Overview is Json { writes_null = true }

fn list(caller: SignedIn<Text>, paging: owned.Wanted<100>) -> Page<Overview> {
  db.page<Overview>(access.visible_programs(caller), "id", paging.page())
}

pub fn find(caller: SignedIn<Text>, edit tx: Tx, id: Int) -> Overview {
  error.found(tx.find<Overview>(access.visible_programs(caller), id))
}

// A part that's left out keeps its skater, and a null clears it.
data Skaters is Json { lead_id: Int?? = none, follow_id: Int?? = none }

fn check_different(lead_id: Int?, follow_id: Int?) {
  if lead_id is not none and lead_id == follow_id {
    fail error.bad_request("One skater can't be both partners.", code: "same_skater")
  }
}

fn set_skaters(coach: Coach, edit tx: Tx, id: Int, chosen: Skaters) -> Overview {
  // A request that names one skater twice is refused whether or not there's such a program.
  check_different(fields.value(chosen.lead_id), fields.value(chosen.follow_id))

  current = error.found(tx.find<Overview>(access.programs(coach), id))
  lead_id = fields.or_current(chosen.lead_id, current.lead_id)
  follow_id = fields.or_current(chosen.follow_id, current.follow_id)
  check_different(lead_id, follow_id)
  for skater in [lead_id, follow_id] {
    skater_id = skater else continue
    _ = error.found(tx.one<Int>("select id from {access.skaters(coach)} where id = {skater_id}"))
  }

  // A skater who takes over a part hasn't learned any of it.
  row.required(tx.execute_one<Overview>("""
    update {access.programs(coach)} set
      lead_id = {lead_id},
      follow_id = {follow_id},
      lead_learned = case when lead_id = {lead_id} then lead_learned end,
      follow_learned = case when follow_id = {follow_id} then follow_learned end
    where id = {id}
    returning id, name, status, latest_version, lead_id, follow_id
    """))
}
