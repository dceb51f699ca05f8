import keys
import server/scenarios
import ./clients { add_coach, add_phrase, add_program, add_skater, fake_keys, with_server }

with scenarios
with Keys, keys.KeyChecks = fake_keys()

test "a skater sees the versions of a program for as long as they skate it, and never its draft" {
  with_server(() => {
    ann = add_coach("ann")
    (tess, scott) = (add_skater(ann, "tess"), add_skater(ann, "scott"))
    program = add_program(ann, [add_phrase(ann, "L>R:1")])
    _ = program.approve()
    cast = program.set_skaters(scott.id, tess.id)
    expect cast.int_at("latest_version") == 1
    expect cast.int_at("lead_id") == scott.id and cast.int_at("follow_id") == tess.id
    for skater in [tess.client, scott.client] {
      expect skater.get("/programs").int_at("items.size") == 1
      expect skater.get("{program.path}/versions/1").status() == 200
      expect skater.get("{program.path}/draft").status() == 403
      expect skater.post("{program.path}/splices", program.splice_json(0, 1, [])).status() == 403
    }

    _ = program.set_skaters(scott.id, add_skater(ann, "meryl").id)
    expect tess.client.get("/programs").int_at("items.size") == 0
    expect tess.client.get(program.path).status() == 404
    expect tess.client.get("{program.path}/versions/1").status() == 404
  })
}

test "a program's skaters are two of its coach's own" {
  with_server(() => {
    ann = add_coach("ann")
    (tess, stranger) = (add_skater(ann, "tess"), add_skater(add_coach("bo"), "gabi"))
    program = add_program(ann, [])
    expect program.set_skaters(tess.id, tess.id).text_at("code") == "same_skater"
    expect program.set_skaters(tess.id, stranger.id).status() == 404
    expect program.set_skaters(stranger.id, tess.id).status() == 404
    expect ann.get(program.path).json_at("lead_id") == "null"
  })
}

// The access test can't try this, since an approval only works once.
test "a skater can't approve a draft" {
  with_server(() => {
    ann = add_coach("ann")
    (scott, tess) = (add_skater(ann, "scott"), add_skater(ann, "tess"))
    program = add_program(ann, [add_phrase(ann, "L>R:1")])
    _ = program.set_skaters(scott.id, tess.id)
    for skater in [scott, tess] {
      expect skater.client.post("{program.path}/versions", `{"revision":2}`).status() == 403
    }

    expect ann.post("{program.path}/versions", `{"revision":2}`).int_at("number") == 1
  })
}
