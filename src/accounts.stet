// The admin adds coaches, and hands out their tokens.
import json { Json }
import server/auth
import server/db { Tx }
import server/http { Staff }
import server/row
import server/verbs { Verbs }
import ./access
import ./names { Name }

pub fn add_routes(edit router: http.Router<Text>) { router.change("POST /coaches", add_coach) }

data NewAccount is Json { name: Name }

// Only the token's hash is stored, so this reply is the one time that it's shown.
fn add_coach(admin: Staff<Text>, edit tx: Tx, new: NewAccount) -> http.Response {
  token = auth.new_token()
  id = row.required(tx.execute_one<Int>("""
    insert into {access.coaches(admin)} (name, role, token_hash)
    values ({new.name}, 'coach', {token.hash}) returning id
    """))

  http.json(201, json.object().put("id", id).finish()).with_token("token", token)
}
