// Helpers for the tests that run the real server beside an empty database.
import json
import keys { FakeKeys }
import sql
import server/db { Schema }
import server/scenarios { Reply, TestClient, as_user }
import server/test_db
import ../database
import ../main
import ../samples

const admin_token: Str = "the admin's token for tests"

// The test database accepts any client, so its password is empty.
pub fn fake_keys() -> FakeKeys {
  FakeKeys.with_keys([("DATABASE_URL", "".bytes), ("ADMIN_TOKEN", admin_token.bytes)])
}

pub fn with_server(scene: fn()) { test_db.run(main.main, database.Migrations.steps, scene) }

// Runs a plain statement on the scene's database.
pub fn send(statement: sql.Statement) {
  with db.Pool = db.new_pool(), db.Db = test_db.of_scene() {
    _ = db.transaction(tx => tx.execute(statement))
  }
}

pub fn with_token(name: Str, token: Str) -> TestClient {
  as_user(name).with_header("authorization", "Bearer {token}")
}

pub fn admin() -> TestClient { with_token("admin", admin_token) }

pub fn named(name: Str) -> Text { json.object().put("name", name).finish() }

pub fn add_coach(name: Str) -> TestClient {
  with_token(name, admin().post("/coaches", named(name)).text_at("token"))
}

pub data Skater { id: Int, client: TestClient }

pub fn add_skater(coach: TestClient, name: Str) -> Skater {
  added = coach.post("/skaters", named(name))
  Skater { id: added.int_at("id"), client: with_token(name, added.text_at("token")) }
}

// Each word is a step in the shorthand of samples.tests. "7=L>R:2" is a step that has the id 7.
pub fn steps_json(text: Str) -> Text {
  steps = text.words().map(word => {
    (before, after) = word.cut('=')
    move = json.encode(samples.move(after else before))
    if after is none { "\{\"move\":{move}}" } else { "\{\"id\":{before},\"move\":{move}}" }
  })

  "[{steps.join(",")}]"
}

// `fields` are the other members of the JSON object.
pub fn phrase_json(fields: Str, lead: Str, follow: Str) -> Text {
  "\{{fields},\"lead\":{steps_json(lead)},\"follow\":{steps_json(follow)}}"
}

// Both partners skate the same steps.
pub fn add_phrase(coach: TestClient, steps: Str) -> Int {
  coach.post("/phrases", phrase_json(`"name":"opening"`, steps, steps)).int_at("id")
}

pub fn add_duet(coach: TestClient, lead: Str, follow: Str) -> Int {
  coach.post("/phrases", phrase_json(`"name":"duet"`, lead, follow)).int_at("id")
}

pub fn add_link(coach: TestClient, steps: Str) -> Int {
  coach.post("/phrases", phrase_json(`"name":"link","is_link":true`, steps, steps)).int_at("id")
}

pub fn copy_phrase(coach: TestClient, id: Int) -> Int {
  coach.post("/phrases/{id}/copies", named("variation")).int_at("id")
}

fn with_kept_ids(written: Reply, part: Str, steps: Str) -> Text {
  words = steps.words().map(word => {
    (before, after) = word.cut('=')
    position = before.strip_prefix("#") else return copy word
    "{written.int_at("{part}.{position}.id")}={after else panic("a kept step has its move")}"
  })

  words.join(" ")
}

// Edits a phrase at its current revision. "#0=L>R:2" keeps the id of that partner's first step. The
// follow has the lead's steps, unless they're given. `fields` are any other members of the request.
pub fn edit_phrase(
  coach: TestClient,
  id: Int,
  lead: Str,
  follow: Str? = none,
  fields: Str? = none,
) -> Reply {
  written = coach.get("/phrases/{id}")
  revision = "\"revision\":{written.int_at("revision")}"
  body = phrase_json(
    if fields is some(others) { "{revision},{others}" } else { revision },
    with_kept_ids(written, "lead", lead),
    with_kept_ids(written, "follow", follow else lead),
  )

  coach.put("/phrases/{id}", body)
}

// A program, as its coach reaches it.
pub data Program { coach: TestClient, path: Text }

pub fn add_program(coach: TestClient, phrases: [Int]) -> Program {
  id = coach.post("/programs", named("free dance")).int_at("id")
  program = Program { coach, path: "/programs/{id}" }
  expect program.splice(0, 0, phrases).status() == 200
  program
}

// Adds a coach, Ann, with a program that has these steps as its one phrase.
pub fn new_program(steps: Str) -> Program {
  ann = add_coach("ann")
  add_program(ann, [add_phrase(ann, steps)])
}

pub fn Program.draft(self) -> Reply { @coach.get("{@path}/draft") }

data Inserted is json.Json { phrase_id: Int, is_mirrored: Bool, from: Int? }

// A negative id stands for that phrase mirrored. `from` has the section that each phrase was, or is
// empty if none is named.
pub fn Program.splice_json(self, at: Int, remove: Int, phrases: [Int], from: [Int?] = []) -> Text {
  insert = List.filled_by(phrases.size, index => Inserted {
    phrase_id: phrases[index].abs(),
    is_mirrored: phrases[index] < 0,
    from: if from.is_empty() { none } else { from[index] },
  })

  revision = @draft().int_at("revision")
  json.object()
    .put("revision", revision)
    .put("at", at)
    .put("remove", remove)
    .put("insert", insert)
    .finish()
}

pub fn Program.splice(self, at: Int, remove: Int, phrases: [Int], from: [Int?] = []) -> Reply {
  @coach.post("{@path}/splices", @splice_json(at, remove, phrases, from))
}

// The reply that a splice should get, if this is its preview and it changes the draft.
pub fn once_saved(preview: Reply) -> Text {
  revision = preview.int_at("revision")
  preview.body.replace("\"revision\":{revision},", "\"revision\":{revision + 1},")
}

pub fn Program.approve(self) -> Reply {
  @coach.post(
    "{@path}/versions",
    json.object().put("revision", @draft().int_at("revision")).finish(),
  )
}

pub fn Program.set_skaters(self, lead: Int, follow: Int) -> Reply {
  @coach.put(
    "{@path}/skaters",
    json.object().put("lead_id", lead).put("follow_id", follow).finish(),
  )
}

pub fn Program.clear_skaters(self) -> Reply {
  @coach.put("{@path}/skaters", `{"lead_id":null,"follow_id":null}`)
}

pub fn Program.learn(self, skater: Skater, version: Int = 1) -> Reply {
  skater.client.put("{@path}/learned", json.object().put("version", version).finish())
}

pub fn Program.comment(self, author: TestClient, partner: Str, step_id: Int) -> Reply {
  body = json.object()
    .put("partner", partner)
    .put("step_id", step_id)
    .put("text", "Bend, says {author.name}")
  author.post("{@path}/feedback", body.finish())
}

data Accent is json.Json { name: Text, beat: Int, partner: Text, step_id: Int }

// Each is a beat, and the id of that partner's step that's meant for it.
pub fn Program.set_accents(self, marks: [(Int, Int)], partner: Str = "lead") -> Reply {
  @set_mixed_accents(marks.map(((beat, step_id)) => (partner, beat, step_id)))
}

pub fn Program.set_mixed_accents(self, marks: [(Str, Int, Int)]) -> Reply {
  accents =
    marks.map(((partner, beat, step_id)) => Accent { name: "cymbal", beat, partner, step_id })
  body = json.object().put("revision", @draft().int_at("revision")).put("accents", accents)
  @coach.put("{@path}/accents", body.finish())
}

// `beats` is JSON, so that it can be null.
pub fn Program.set_music(self, beats: Str) -> Reply {
  @coach.put("{@path}/music", "\{\"revision\":{@draft().int_at("revision")},\"beats\":{beats}}")
}

// Returns one field of each item in a list, separated by spaces.
pub fn column(reply: Reply, list: Str, field: Str) -> Text {
  List.filled_by(reply.int_at("{list}.size"), at => reply.text_at("{list}.{at}.{field}")).join(" ")
}
