// This finds each route by itself, including any that's added later.
import keys
import sql
import server/access_test { Customer }
import server/db { Schema }
import server/scenarios
import server/test_db
import ../database
import ../main
import ./clients { add_coach, add_link, add_program, add_skater, fake_keys, named, phrase_json }
import ./couples { cast }

with scenarios
with Keys, keys.KeyChecks = fake_keys()

// Each table's ids start in a range of their own, so that the test can tell what an id names.
fn with_distinct_ids(scene: fn()) {
  ranges: [Sql] = [
    """
      alter sequence account_id_seq restart 1000;
      alter sequence phrase_id_seq restart 2000;
      alter sequence program_id_seq restart 3000;
      alter sequence feedback_id_seq restart 4000;
      alter sequence phrase_step_id restart 5000
      """,
  ]

  test_db.run(main.main, database.Migrations.steps, inserts: ranges, scene)
}

// A coach with a couple, and a program that has been through each stage.
fn set_up_coach(name: Str) -> Customer {
  coach = add_coach(name)
  (lead, follow) = (add_skater(coach, "{name}-lead"), add_skater(coach, "{name}-follow"))
  steps = phrase_json(`"name":"stroke"`, "L>R:1", "L>R:1").replace("stroke", "{name}'s turn")
  added = coach.post("/phrases", steps)
  (turn, kept) = (added.int_at("id"), added.int_at("lead.0.id"))
  edited = phrase_json(`"revision":1`, "{kept}=L>R:2", "L>R:2").replace("stroke", "{name}'s turn")
  _ = coach.put("/phrases/{turn}", edited)
  _ = coach.post("/phrases/{turn}/mirror", `{"revision":2}`)
  _ = (coach.post("/phrases/{turn}/copies", named(name)), add_link(coach, "L>R:1"))

  program = add_program(coach, [turn, -turn])
  _ = (program.set_music("4"), program.set_accents([(3, 2)]))
  _ = cast(program, lead, follow).approved().learned()
  _ = (program.comment(coach, "lead", 1), program.comment(follow.client, "follow", 2))

  _ = coach.post("{program.path}/splices/preview", program.splice_json(1, 1, [turn], [1]))
  timed = program.splice_json(1, 1, [turn], [1]).replace(`"at"`, `"start_on":4,"resume_on":6,"at"`)
  _ = coach.post("{program.path}/splices/fits", timed)
  _ = program.splice(1, 1, [turn], [1])

  skaters = [lead.client, follow.client]
  Customer {
    people: [coach, lead.client, follow.client],
    never_changes: [
      (
        skaters,
        "select id, revision, name, status, draft, latest_version, lead_id, follow_id from program",
      ),
      (skaters, "select * from phrase"),
      (skaters, "select * from version"),
      (skaters, "select id, name, role, coach_id, token_hash::text from account"),
      ([lead.client], "select * from feedback where author_id <> {lead.id}"),
      ([lead.client], "select id, follow_learned from program"),
    ],
    refused: [(lead.client, "/phrases/*"), (lead.client, "/programs/:id/draft")],
  }
}

test "each route keeps coaches apart, and skaters to their role" {
  set_time_limit(10m)
  access_test.run(
    with_distinct_ids,
    set_up_coach,
    [:untested("/coaches/*")],
    read_rows: test_db.rows,
  )
}
