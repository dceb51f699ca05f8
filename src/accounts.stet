// The admin adds coaches and a coach adds skaters, and each hands out their tokens.
import json { Json }
import sql { Row }
import server/auth
import server/db { Page, Tx }
import server/http { Staff }
import server/owned
import server/row
import server/verbs { Verbs }
import ./access { Accounts, Coach }
import ./names { Name }
import ./quota

pub fn add_routes(edit router: http.Router<Text>) {
  router.change("POST /coaches", add_coach)
  router.read("GET /coaches", list_coaches)
  router.change("POST /skaters", add_skater)
  router.read("GET /skaters", list_skaters)

  // A token is never stored, so a retry can't be sent the same one. It gets a new one.
  router.change("POST /coaches/:id/token", replace_coach_token, key: :ignored)
  router.change("POST /skaters/:id/token", replace_skater_token, key: :ignored)
}

data NewAccount is Json { name: Name }
data Account is Json, Row { id: Int, name: Text }

fn add_coach(admin: Staff<Text>, edit tx: Tx, new: NewAccount) -> http.Response {
  coaches = access.coaches(admin)
  id = row.required(
    tx.execute_one<Int>(
      "insert into {coaches} (name, role) values ({new.name}, 'coach') returning id"
    )
  )

  issue_token(edit tx, coaches, id)
}

fn add_skater(coach: Coach, edit tx: Tx, new: NewAccount) -> http.Response {
  skaters = access.skaters(coach)
  quota.check_room(:skaters, tx.one<Int>("select count(*) from {skaters}"))
  id = row.required(tx.execute_one<Int>("""
    insert into {skaters} (name, role, coach_id) values ({new.name}, 'skater', {coach.id})
    returning id
    """))

  issue_token(edit tx, skaters, id)
}

fn list_coaches(admin: Staff<Text>, paging: owned.Wanted<100>) -> Page<Account> {
  db.page<Account>(access.coaches(admin), "id", paging.page())
}

fn list_skaters(coach: Coach, paging: owned.Wanted<100>) -> Page<Account> {
  db.page<Account>(access.skaters(coach), "id", paging.page())
}

fn replace_coach_token(admin: Staff<Text>, edit tx: Tx, id: Int) -> http.Response {
  issue_token(edit tx, access.coaches(admin), id)
}

fn replace_skater_token(coach: Coach, edit tx: Tx, id: Int) -> http.Response {
  issue_token(edit tx, access.skaters(coach), id)
}

// The account's last token stops working. Only the new one's hash is stored, so this reply is the
// one time that it's shown.
fn issue_token(
  edit tx: Tx,
  accounts: sql.Writable<Accounts, sql.Everyone>,
  id: Int,
) -> http.Response {
  token = auth.new_token()
  tx.must_change("update {accounts} set token_hash = {token.hash} where id = {id}")
  http.json(201, json.object().put("id", id).finish()).with_token("token", token)
}
