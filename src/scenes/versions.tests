import keys
import tasks
import server/db
import server/scenarios
import server/test_db
import ./clients {
  add_coach, add_link, add_phrase, add_program, column, edit_phrase, fake_keys, new_program,
  phrase_json, with_server,
}

with scenarios
with Keys, keys.KeyChecks = fake_keys()

test "a draft is approved only once it connects and the partners' beats agree" {
  with_server(() => {
    ann = add_coach("ann")
    program = add_program(ann, [])
    expect program.approve().text_at("code") == "no_steps"

    uneven = ann.post("/phrases", phrase_json(`"name":"a"`, "L>R:2", "L>R:3")).int_at("id")
    expect program.splice(0, 0, [uneven, add_phrase(ann, "L>L:1")]).text_at("status")
      == "unfinished"
    expect program.approve().text_at("code") == "not_connected"
    expect program.splice(1, 0, [add_link(ann, "R>L:1")]).text_at("status") == "unfinished"
    expect program.approve().text_at("code") == "uneven_beats"

    evening = ann.post("/phrases", phrase_json(`"name":"b"`, "R>L:2", "R>L:1")).int_at("id")
    expect program.splice(1, 1, [evening]).text_at("status") == "ready"
    expect program.approve().int_at("number") == 1
    expect program.draft().text_at("status") == "approved"
    expect program.approve().text_at("code") == "already_approved"
    expect ann.get("{program.path}/versions/1").text_at("beats") == "5.00"
  })
}

test "an approved version outlasts changes to its phrases" {
  with_server(() => {
    ann = add_coach("ann")
    turn = add_phrase(ann, "L>R:1")
    program = add_program(ann, [turn, add_phrase(ann, "R>R:1")])
    _ = program.approve()
    before = ann.get("{program.path}/versions/1")
    expect column(ann.post("/phrases/{turn}/mirror", `{"revision":1}`), "used_by", "status")
      == "unfinished"
    _ = program.splice(0, 1, [])
    expect ann.delete("/phrases/{turn}").status() == 204
    expect program.approve().int_at("number") == 2
    expect ann.get("{program.path}/versions/1").body == before.body
  })
}

test "the database refuses to change a version" {
  with_server(() => {
    _ = new_program("L>R:1").approve()
    with db.Pool = db.new_pool(), db.Db = test_db.of_scene() {
      expect db.transaction(tx => tx.execute("update version set steps = '[]'")) fails _
    }
  })
}

test "an approval that races an edit keeps the steps that the coach saw, or is refused" {
  with_server(() => {
    ann = add_coach("ann")
    turn = add_phrase(ann, "L>R:1")
    program = add_program(ann, [turn])
    requests = [
      ("{program.path}/versions", `{"revision":2}`),
      ("/phrases/{turn}/mirror", `{"revision":1}`),
    ]
    statuses =
      simulate(only: [], () => tasks.map(requests, ((path, body)) => ann.post(path, body).status()))
    expect statuses[1] == 200 and program.draft().text_at("status") == "ready"

    version = ann.get("{program.path}/versions/1")
    if statuses[0] == 201 {
      expect column(version, "steps.lead", "move.start.foot") == "left"
    } else {
      expect statuses[0] == 409 and version.status() == 404
    }
  })
}

test "a draft stays approved through what doesn't change it" {
  with_server(() => {
    ann = add_coach("ann")
    turn = add_phrase(ann, "L>R:1")
    program = add_program(ann, [turn])
    _ = program.approve()
    (before, same) = (program.draft(), program.splice_json(0, 1, [turn]))
    expect ann.post("{program.path}/splices/preview", same).body == before.body
    expect ann.post("{program.path}/splices", same).body == before.body

    renamed = edit_phrase(ann, turn, "#0=L>R:1", fields: `"name":"new"`)
    expect renamed.text_at("used_by.0.status") == "approved"
  })
}
