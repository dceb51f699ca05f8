// Helpers for the tests that run the real server beside an empty database.
import json
import keys { FakeKeys }
import server/db { Schema }
import server/scenarios { TestClient, as_user }
import server/test_db
import ../database
import ../main
import ../samples

const admin_token: Str = "the admin's token for tests"

// The test database accepts any client, so its password is empty.
pub fn fake_keys() -> FakeKeys {
  FakeKeys.with_keys([("DATABASE_URL", "".bytes), ("ADMIN_TOKEN", admin_token.bytes)])
}

pub fn with_server(scene: fn()) { test_db.run(main.main, database.Migrations.steps, scene) }

pub fn with_token(name: Str, token: Str) -> TestClient {
  as_user(name).with_header("authorization", "Bearer {token}")
}

pub fn admin() -> TestClient { with_token("admin", admin_token) }

pub fn named(name: Str) -> Text { json.object().put("name", name).finish() }

pub fn add_coach(name: Str) -> TestClient {
  with_token(name, admin().post("/coaches", named(name)).text_at("token"))
}

pub data Skater { id: Int, client: TestClient }

pub fn add_skater(coach: TestClient, name: Str) -> Skater {
  added = coach.post("/skaters", named(name))
  Skater { id: added.int_at("id"), client: with_token(name, added.text_at("token")) }
}

// Each word is a step in the shorthand of samples.tests. "7=L>R:2" is a step that has the id 7.
fn steps_json(text: Str) -> Text {
  steps = text.words().map(word => {
    (before, after) = word.cut('=')
    move = json.encode(samples.move(after else before))
    if after is none { "\{\"move\":{move}}" } else { "\{\"id\":{before},\"move\":{move}}" }
  })

  "[{steps.join(",")}]"
}

// `fields` are the other members of the JSON object.
pub fn phrase_json(fields: Str, lead: Str, follow: Str) -> Text {
  "\{{fields},\"lead\":{steps_json(lead)},\"follow\":{steps_json(follow)}}"
}

// Both partners skate the same steps.
pub fn add_phrase(coach: TestClient, steps: Str) -> Int {
  coach.post("/phrases", phrase_json(`"name":"opening"`, steps, steps)).int_at("id")
}
