// The sides in a step's name, wherever it's mirrored. Each phrase here has one step.
import json
import keys
import server/scenarios { Reply, TestClient }
import ../moves { Move }
import ../samples
import ./clients { add_coach, add_program, add_skater, column, fake_keys, named, send, with_server }

with scenarios
with Keys, keys.KeyChecks = fake_keys()

data Sent is json.Json { id: Int?, move: Move }

fn step(name: Str, shorthand: Str = "Lh>Lh:2", id: Int? = none) -> List<Sent> {
  [Sent { id, move: Move { ..samples.move(shorthand), name } }]
}

fn post_phrase(coach: TestClient, lead: [Sent], follow: [Sent], is_link: Bool = false) -> Reply {
  body = json.object().put("name", "Left corner").put("is_link", is_link)
  coach.post("/phrases", body.put("lead", lead).put("follow", follow).finish())
}

fn add_named(coach: TestClient, name: Str) -> Int {
  post_phrase(coach, step(name), step(name)).int_at("id")
}

// Sends a phrase back as it was read, but with this name for the lead's step.
fn rename_lead(coach: TestClient, phrase_id: Int, name: Str) -> Reply {
  now = coach.get("/phrases/{phrase_id}")
  var lead = json.decode<List<Sent>>(now.json_at("lead"))
  lead[0].move.name = name
  body = json.object()
    .put("revision", now.int_at("revision"))
    .put("lead", lead)
    .put("follow", json.decode<List<Sent>>(now.json_at("follow")))
  coach.put("/phrases/{phrase_id}", body.finish())
}

fn mirror(coach: TestClient, phrase_id: Int) -> Reply {
  revision = coach.get("/phrases/{phrase_id}").int_at("revision")
  coach.post("/phrases/{phrase_id}/mirror", json.object().put("revision", revision).finish())
}

// The names of the lead's first step and the follow's, in a phrase or below `within`.
fn names(reply: Reply, within: Str = "") -> (Text, Text) {
  (reply.text_at("{within}lead.0.move.name"), reply.text_at("{within}follow.0.move.name"))
}

test "a mirrored copy has the other sides in its names, and the original and a plain copy don't" {
  swapped: List<(Text, Text)> = [
    ("LFO three turn", "RFO three turn"),
    ("XB-RFI", "XB-LFI"),
    ("LFO3, RBOI, LB", "RFO3, LBOI, RB"),
    ("Left-foot twizzle, right arm up", "Right-foot twizzle, left arm up"),
    ("LEFTWARD lunge (look Right)", "RIGHTWARD lunge (look Left)"),
    ("Chassé rightward", "Chassé leftward"),
  ]

  kept: List<Text> = [
    "Upright spin", "leftover", "lfo", "LFX", "L", "LIFO", "XLFO", "clockwise twizzle",
  ]

  with_server(() => {
    ann = add_coach("ann")
    for (written, image) in swapped + kept.map(name => (name, name)) {
      path = "/phrases/{add_named(ann, written)}"
      copied = ann.post("{path}/copies", `{"name":"Left again","is_mirrored":true}`)
      expect names(copied) == (image, image) and copied.text_at("name") == "Left again"
      expect names(ann.post("{path}/copies", named("plain"))) == (written, written)
      expect names(ann.get(path)) == (written, written)
    }
  })
}

test "mirroring twice gives back any name, however it's capitalized and however long it grows" {
  with_server(() => {
    ann = add_coach("ann")
    for (written, image) in [
      (copy "LEft arm, riGHT knee, LFO", copy "LEft arm, riGHT knee, RFO"),
      ("left ".repeat(20), "right ".repeat(20)),
    ] {
      id = add_named(ann, written)
      program = add_program(ann, [-id])
      expect program.approve().status() == 201
      expect program.comment(ann, "lead", 1).text_at("written_for.name") == image
      expect names(mirror(ann, id)) == (image, image)
      expect names(program.draft(), "steps.") == (written, written)
      expect names(mirror(ann, id)) == (written, written)
      expect names(ann.get("{program.path}/versions/1"), "steps.") == (image, image)
      expect ann.get("{program.path}/feedback").text_at("items.0.state") == "attached"
    }
  })
}

test "a step's name may have 100 characters, or be sent back as mirroring left it" {
  with_server(() => {
    ann = add_coach("ann")
    (written, image) = ("left " + "é".repeat(95), "right " + "é".repeat(95))
    id = add_named(ann, written)
    expect rename_lead(ann, id, image).status() == 400
    expect names(mirror(ann, id)) == (image, image)
    expect names(rename_lead(ann, id, image)) == (image, image)
    expect rename_lead(ann, id, image.replace("é", "e")).status() == 400

    refusal =
      `{"error":"follow[0].move.name: must have 1 to 100 characters","field":"follow[0].move.name"}`
    for name in [image, "", "x".repeat(101)] {
      body = json.object().put("name", "a").put("lead", step("a")).put("follow", step("?")).finish()
      refused = ann.post("/phrases", body.replace("?", name))
      expect refused.status() == 400 and refused.body == refusal
    }
  })
}
