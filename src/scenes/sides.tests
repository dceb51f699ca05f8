// The sides in a step's name, wherever it's mirrored. Each phrase here has one step.
import json
import keys
import server/scenarios { Reply, TestClient }
import ../moves { Move }
import ../samples
import ./clients {
  Program, add_coach, add_phrase, add_program, column, fake_keys, named, send, with_server,
}
import ./couples { add_couple }

with scenarios
with Keys, keys.KeyChecks = fake_keys()

data Sent is json.Json { id: Int?, move: Move }

fn step(name: Str, shorthand: Str = "Lh>Lh:2", id: Int? = none) -> List<Sent> {
  [Sent { id, move: Move { ..samples.move(shorthand), name } }]
}

fn post_phrase(coach: TestClient, lead: [Sent], follow: [Sent], is_link: Bool = false) -> Reply {
  body = json.object().put("name", "Left corner").put("is_link", is_link)
  coach.post("/phrases", body.put("lead", lead).put("follow", follow).finish())
}

fn add_named(coach: TestClient, name: Str) -> Int {
  post_phrase(coach, step(name), step(name)).int_at("id")
}

// Sends a phrase back as it was read, but with this name for the lead's step.
fn rename_lead(coach: TestClient, phrase_id: Int, name: Str) -> Reply {
  now = coach.get("/phrases/{phrase_id}")
  var lead = json.decode<List<Sent>>(now.json_at("lead"))
  lead[0].move.name = name
  body = json.object()
    .put("revision", now.int_at("revision"))
    .put("lead", lead)
    .put("follow", json.decode<List<Sent>>(now.json_at("follow")))
  coach.put("/phrases/{phrase_id}", body.finish())
}

fn mirror(coach: TestClient, phrase_id: Int) -> Reply {
  revision = coach.get("/phrases/{phrase_id}").int_at("revision")
  coach.post("/phrases/{phrase_id}/mirror", json.object().put("revision", revision).finish())
}

// The names of the lead's first step and the follow's, in a phrase or below `within`.
fn names(reply: Reply, within: Str = "") -> (Text, Text) {
  (reply.text_at("{within}lead.0.move.name"), reply.text_at("{within}follow.0.move.name"))
}

test "a mirrored copy has the other sides in its names, and the original and a plain copy don't" {
  swapped: List<(Text, Text)> = [
    ("LFO three turn", "RFO three turn"),
    ("XB-RFI", "XB-LFI"),
    ("LFO3, RBOI, LB", "RFO3, LBOI, RB"),
    ("Left-foot twizzle, right arm up", "Right-foot twizzle, left arm up"),
    ("LEFTWARD lunge (look Right)", "RIGHTWARD lunge (look Left)"),
    ("Chassé rightward", "Chassé leftward"),
  ]

  kept: List<Text> = [
    "Upright spin", "leftover", "lfo", "LFX", "L", "LIFO", "XLFO", "clockwise twizzle",
  ]

  with_server(() => {
    ann = add_coach("ann")
    for (written, image) in swapped + kept.map(name => (name, name)) {
      path = "/phrases/{add_named(ann, written)}"
      copied = ann.post("{path}/copies", `{"name":"Left again","is_mirrored":true}`)
      expect names(copied) == (image, image) and copied.text_at("name") == "Left again"
      expect names(ann.post("{path}/copies", named("plain"))) == (written, written)
      expect names(ann.get(path)) == (written, written)
    }
  })
}

test "mirroring twice gives back any name, however it's capitalized and however long it grows" {
  with_server(() => {
    ann = add_coach("ann")
    for (written, image) in [
      (copy "LEft arm, riGHT knee, LFO", copy "LEft arm, riGHT knee, RFO"),
      ("left ".repeat(20), "right ".repeat(20)),
    ] {
      id = add_named(ann, written)
      program = add_program(ann, [-id])
      expect program.approve().status() == 201
      expect program.comment(ann, "lead", 1).text_at("written_for.name") == image
      expect names(mirror(ann, id)) == (image, image)
      expect names(program.draft(), "steps.") == (written, written)
      expect names(mirror(ann, id)) == (written, written)
      expect names(ann.get("{program.path}/versions/1"), "steps.") == (image, image)
      expect ann.get("{program.path}/feedback").text_at("items.0.state") == "attached"
    }
  })
}

test "a step's name may have 100 characters, or be sent back as mirroring left it" {
  with_server(() => {
    ann = add_coach("ann")
    (written, image) = ("left " + "é".repeat(95), "right " + "é".repeat(95))
    id = add_named(ann, written)
    expect rename_lead(ann, id, image).status() == 400
    expect names(mirror(ann, id)) == (image, image)
    expect names(rename_lead(ann, id, image)) == (image, image)
    expect rename_lead(ann, id, image.replace("é", "e")).status() == 400

    refusal =
      `{"error":"follow[0].move.name: must have 1 to 100 characters","field":"follow[0].move.name"}`
    for name in [image, "", "x".repeat(101)] {
      body = json.object().put("name", "a").put("lead", step("a")).put("follow", step("?")).finish()
      refused = ann.post("/phrases", body.replace("?", name))
      expect refused.status() == 400 and refused.body == refusal
    }
  })
}

fn add_left_corner(coach: TestClient) -> Int {
  post_phrase(coach, step("LFO edge"), step("RBO edge", "rh>rh:2")).int_at("id")
}

test "a mirrored section has the other sides in each partner's names, and its phrase doesn't" {
  with_server(() => {
    ann = add_coach("ann")
    (corner, program) = (add_left_corner(ann), add_program(ann, []))
    before = ann.get("/phrases/{corner}")
    preview = ann.post("{program.path}/splices/preview", program.splice_json(0, 0, [-corner]))
    expect names(preview, "steps.") == ("RFO edge", "LBO edge")
    expect program.splice(0, 0, [-corner]).status() == 200
    expect names(program.draft(), "steps.") == ("RFO edge", "LBO edge")

    after = ann.get("/phrases/{corner}")
    for field in ["revision", "name", "lead", "follow"] {
      expect after.json_at(field) == before.json_at(field)
    }
  })
}

test "an edited name reaches each draft the right way round" {
  with_server(() => {
    ann = add_coach("ann")
    corner = add_left_corner(ann)
    (written, mirrored) = (add_program(ann, [corner]), add_program(ann, [-corner]))
    expect rename_lead(ann, corner, "LFI edge").status() == 200
    expect names(written.draft(), "steps.") == ("LFI edge", "RBO edge")
    expect names(mirrored.draft(), "steps.") == ("RFI edge", "LBO edge")
  })
}

test "mirroring a phrase renames its steps in the draft, and nothing else" {
  with_server(() => {
    ann = add_coach("ann")
    corner = add_left_corner(ann)
    program = add_program(ann, [corner])
    (path, comment) = (program.path, `{"partner":"lead","step_id":1,"text":"Bend the left knee"}`)
    accent = `{"name":"Left cymbal","beat":1,"partner":"lead","step_id":1}`
    expect ann.post("{path}/feedback", comment).status() == 201
    expect ann.put("{path}/accents", "\{\"revision\":2,\"accents\":[{accent}]}").status() == 200
    lead = add_couple(program).approved().lead
    expect program.learn(lead).status() == 204
    approved = ann.get("{path}/versions/1")

    expect mirror(ann, corner).text_at("name") == "Left corner"
    draft = program.draft()
    expect names(draft, "steps.") == ("RFO edge", "LBO edge")
    expect column(draft, "steps.lead", "id") == "1"
    expect column(draft, "accents", "accent.name") == "Left cymbal"
    expect column(draft, "accents", "state") == "on_its_step"

    feedback = ann.get("{path}/feedback")
    expect column(feedback, "items", "state") == "step_changed"
    expect column(feedback, "items", "text") == "Bend the left knee"
    expect column(feedback, "items", "written_for.name") == "LFO edge"

    expect program.approve().status() == 201
    expect names(approved, "steps.") == ("LFO edge", "RBO edge")
    expect ann.get("{path}/versions/1").body == approved.body
    changes = lead.client.get("{path}/changes")
    expect column(changes, "lead.relearn", "step.move.name") == "RFO edge"
    expect column(changes, "lead.relearn", "reason") == "changed"
  })
}

test "a link that has a side only in its name counts both ways round, at a break and in a fit" {
  with_server(() => {
    ann = add_coach("ann")
    program = add_program(ann, [add_phrase(ann, "Bh>Bh:2"), add_phrase(ann, "bh>bh:2")])
    pivots = ["Pivot", "Pivot left"].map(name => {
      post_phrase(ann, step(name, "Bh>bh:2"), step(name, "Bh>bh:2"), is_link: true).int_at("id")
    })

    (ids, ways) = ("{pivots[0]} {pivots[1]} {pivots[1]}", "false false true")
    expect column(program.draft(), "breaks.0.links", "phrase_id") == ids
    expect column(program.draft(), "breaks.0.links", "is_mirrored") == ways

    found = ann.post("{program.path}/splices/fits", `{"revision":2,"at":1,"resume_on":5}`)
    expect column(found, "fits", "splice.insert.size") == "1 1 1"
    expect column(found, "fits", "splice.insert.0.phrase_id") == ids
    expect column(found, "fits", "splice.insert.0.is_mirrored") == ways

    sent = ann.post("{program.path}/splices", found.json_at("fits.2.splice"))
    for partner in ["lead", "follow"] {
      expect column(sent, "steps.{partner}", "move.name") == "stroke Pivot right stroke"
    }
  })
}

// An approved draft as it was saved before names were mirrored. Its one section is phrase 1,
// mirrored, whose step is still called "LFO edge".
fn old_program(coach: TestClient) -> Program {
  program = add_program(coach, [-add_named(coach, "Old edge")])
  send("update phrase set steps = replace(steps::text, 'Old', 'LFO')::jsonb")
  send("update program set draft = replace(draft::text, 'Old', 'LFO')::jsonb")
  expect program.approve().status() == 201
  program
}

test "a mirrored section that was saved with its old names keeps them until it's spliced in" {
  with_server(() => {
    ann = add_coach("ann")
    program = old_program(ann)
    saved = program.draft()
    expect names(saved, "steps.") == ("LFO edge", "LFO edge")
    expect saved.int_at("revision") == 2 and saved.text_at("status") == "approved"

    added = program.splice(1, 0, [add_phrase(ann, "Rh>Rh:2")])
    expect column(added, "steps.lead", "move.name") == "LFO edge stroke"

    replaced = program.splice(0, 1, [-1])
    expect names(replaced, "steps.") == ("RFO edge", "RFO edge")
    expect replaced.json_at("sections.0.step_ids") == saved.json_at("sections.0.step_ids")
    expect names(ann.get("{program.path}/versions/1"), "steps.") == ("LFO edge", "LFO edge")
  })
}

test "such a section gets its new names even from an edit that leaves its steps out" {
  with_server(() => {
    ann = add_coach("ann")
    program = old_program(ann)
    expect ann.put("/phrases/1", `{"revision":1,"name":"Opening"}`).status() == 200
    expect names(program.draft(), "steps.") == ("RFO edge", "RFO edge")
  })
}

test "such a section gets its new names when its phrase is edited or mirrored" {
  is_edited = each(true, false)
  with_server(() => {
    ann = add_coach("ann")
    program = old_program(ann)
    _ = if is_edited { rename_lead(ann, 1, "LFO edge") } else { mirror(ann, 1) }
    (name, foot) = if is_edited { ("RFO edge", "right") } else { ("LFO edge", "left") }
    expect names(program.draft(), "steps.") == (name, name)
    expect column(program.draft(), "steps.lead", "move.start.foot") == foot
  })
}
