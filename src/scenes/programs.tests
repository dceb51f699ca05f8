import json
import keys
import tasks
import server/scenarios
import ../samples
import ./clients {
  add_coach, add_duet, add_link, add_phrase, add_program, column, copy_phrase, edit_phrase,
  fake_keys, new_program, once_saved, phrase_json, with_server,
}

with scenarios
with Keys, keys.KeyChecks = fake_keys()

test "replacing a passage retimes the steps after it" {
  with_server(() => {
    ann = add_coach("ann")
    (short, long) = (add_phrase(ann, "L>L:1"), add_phrase(ann, "L>R:0.5 R>L:3"))
    program = add_program(ann, [short, short, short])
    spliced = program.splice(1, 1, [long])
    expect column(spliced, "steps.lead", "id") == "1 4 5 3"
    expect column(spliced, "steps.follow", "beat") == "1.00 2.00 2.50 5.50"
    expect spliced.text_at("beats.lead") == "5.50" and program.draft().body == spliced.body
  })
}

test "a section is mirrored in place, and its steps stay the same steps" {
  with_server(() => {
    ann = add_coach("ann")
    turn = add_phrase(ann, "L>R:1")
    mirrored = add_program(ann, [turn, turn]).splice(1, 1, [-turn])
    expect column(mirrored, "steps.lead", "move.start.foot") == "left right"
    expect column(mirrored, "steps.lead", "id") == "1 2"
  })
}

test "a preview shows what a splice would do, and saves nothing" {
  with_server(() => {
    ann = add_coach("ann")
    program = add_program(ann, [add_phrase(ann, "L>R:1")])
    (before, body) = (program.draft(), program.splice_json(0, 1, [add_phrase(ann, "R>R:2")]))
    preview = ann.post("{program.path}/splices/preview", body)
    expect program.draft().body == before.body
    expect ann.post("{program.path}/splices", body).body == once_saved(preview)
  })
}

test "a preview shows the saved revision, which can't approve a later draft" {
  with_server(() => {
    ann = add_coach("ann")
    program = add_program(ann, [add_phrase(ann, "Lh>Lh:2:roll")])
    body = program.splice_json(1, 0, [add_phrase(ann, "Lh>Lh:2:twizzle")])
    preview = ann.post("{program.path}/splices/preview", body)
    expect column(preview, "steps.lead", "move.name") == "roll twizzle"
    expect preview.int_at("revision") == 2

    saved = ann.post("{program.path}/splices", body)
    expect saved.int_at("revision") == 3 and saved.body == once_saved(preview)
    late = ann.post("{program.path}/versions", `{"revision":2}`)
    expect late.status() == 409 and late.text_at("code") == "stale_revision"
  })
}

test "a splice that's refused changes nothing" {
  with_server(() => {
    ann = add_coach("ann")
    turn = add_phrase(ann, "L>R:1")
    program = add_program(ann, [turn, turn])
    before = program.draft()
    expect program.splice(1, 2, []).text_at("code") == "no_such_passage"
    expect program.splice(-1, 1, []).status() == 400
    expect program.splice(0, 2, [turn]).text_at("code") == "ambiguous_passage"
    expect program.splice(0, 0, List.filled(199, turn)).text_at("code") == "too_long"
    expect program.splice(0, 0, [add_phrase(add_coach("bo"), "L>L:1")]).status() == 404
    expect program.draft().body == before.body
  })
}

test "a splice, its preview and its fits check the revision, the passage, each phrase and then `from`" {
  route = each("splices", "splices/preview", "splices/fits")
  with_server(() => {
    program = new_program("Lh>Lh:2")
    real = program.draft().int_at("sections.0.phrase_id")
    for (revision, remove, phrase, status, code) in [
      (1, 2, 999, 409, "stale_revision"),
      (2, 2, 999, 400, "no_such_passage"),
      (2, 1, 999, 404, ""),
      (2, 1, real, 400, "bad_from"),
    ] {
      insert = "[\{\"phrase_id\":{phrase},\"from\":5}]"
      body = "\{\"revision\":{revision},\"at\":0,\"remove\":{remove},\"insert\":{insert}}"
      refused = program.coach.post("{program.path}/{route}", body)
      expect refused.status() == status and (status == 404 or refused.text_at("code") == code)
    }
  })
}

test "a phrase can't be deleted while a draft uses it" {
  with_server(() => {
    ann = add_coach("ann")
    turn = add_phrase(ann, "L>R:1")
    (first, second) = (add_program(ann, [turn]), add_program(ann, [turn]))
    expect ann.delete(first.path).status() == 204
    expect ann.delete("/phrases/{turn}").text_at("code") == "phrase_in_use"
    _ = second.splice(0, 1, [])
    expect ann.delete("/phrases/{turn}").status() == 204
  })
}

test "of two splices at once, one is told to read the draft again" {
  with_server(() => {
    ann = add_coach("ann")
    program = add_program(ann, [add_phrase(ann, "L>R:1"), add_phrase(ann, "R>L:1")])
    body = program.splice_json(0, 1, [])
    statuses = tasks.map_index(2, _ => ann.post("{program.path}/splices", body).status())
    expect statuses.sorted() == [200, 409] and program.draft().int_at("sections.size") == 1
  })
}

test "where the ends disagree, the coach's own linking moves are offered, and one mends it" {
  with_server(() => {
    ann = add_coach("ann")
    link = add_link(ann, "L>r:2")
    _ = (add_link(ann, "R>R:1"), add_phrase(ann, "R>l:1"), add_link(add_coach("bo"), "R>l:1"))
    program = add_program(ann, [add_phrase(ann, "L>R:1"), add_phrase(ann, "l>l:1")])
    broken = program.draft()
    expect column(broken, "breaks", "at") == "1"
    expect broken.json_at("breaks.0.disagree.follow") == `["foot","direction"]`
    expect column(broken, "breaks.0.links", "phrase_id") == "{link}"
    expect broken.json_at("breaks.0.links.0.is_mirrored") == "true"
    expect program.splice(1, 0, [-link]).int_at("breaks.size") == 0
  })
}

test "a break in just one partner's foot, direction or hold is shown, stops approval and is mended" {
  (aspect, start) = each(("foot", "R"), ("direction", "l"), ("hold", "Lk"))
  (who, other) = each(("lead", "follow"), ("follow", "lead"))
  with_server(() => {
    ann = add_coach("ann")
    [next, bridge] = ["{start}>L:2", "L>{start}:2"].map(own => {
      (lead, follow) = if who == "lead" { (own, "L>L:1 L>L:1") } else { ("L>L:1 L>L:1", own) }
      ann.post("/phrases", phrase_json(`"name":"a","is_link":true`, lead, follow)).int_at("id")
    }) else panic("there are two")

    program = add_program(ann, [add_duet(ann, "R>R:1 R>L:1", "r>L:2"), next])
    broken = program.draft()
    expect column(broken, "breaks", "at") == "1" and broken.text_at("status") == "unfinished"
    expect broken.json_at("breaks.0.disagree.{who}") == "[\"{aspect}\"]"
    expect broken.json_at("breaks.0.disagree.{other}") == "[]"
    expect broken.json_at("breaks.0.ends.{who}") == json.encode(samples.stance("L"))
    expect broken.json_at("breaks.0.starts.{who}") == json.encode(samples.stance(start))
    expect column(broken, "breaks.0.links", "phrase_id") == "{bridge}"
    expect program.approve().text_at("code") == "not_connected"
    expect program.splice(1, 0, [bridge]).int_at("breaks.size") == 0
    expect program.approve().status() == 201
  })
}

test "editing a shared phrase reaches each draft that uses it, and none that uses a copy" {
  with_server(() => {
    ann = add_coach("ann")
    (turn, glide) = (add_phrase(ann, "L>R:1"), add_phrase(ann, "R>R:4"))
    copied = copy_phrase(ann, turn)
    (first, second) = (add_program(ann, [turn, glide]), add_program(ann, [turn, -turn]))
    other = add_program(ann, [copied])
    before = other.draft()

    edited = edit_phrase(ann, turn, "#0=L>R:2 R>r:1", "L>R:3")
    expect column(edited, "used_by", "revision") == "3 3"
    expect column(first.draft(), "steps.lead", "id") == "1 3 2"
    expect column(first.draft(), "breaks", "disagree.lead.0") == "direction"
    expect column(second.draft(), "steps.lead", "move.end.foot") == "right right left left"
    expect other.draft().body == before.body
  })
}

test "an edit that would make one draft too long is refused for all" {
  with_server(() => {
    ann = add_coach("ann")
    turn = add_phrase(ann, "L>L:1")
    (short, _) = (add_program(ann, [turn]), add_program(ann, List.filled(32, turn)))
    body = phrase_json(`"revision":1`, "L>L:1 ".repeat(32), "L>L:1")
    expect ann.put("/phrases/{turn}", body).text_at("code") == "too_long"
    expect short.draft().int_at("steps.lead.size") == 1
    expect ann.get("/phrases/{turn}").int_at("revision") == 1
  })
}

test "a phrase that's mirrored while it's being spliced in isn't left stale in the draft" {
  with_server(() => {
    ann = add_coach("ann")
    (turn, program) = (add_phrase(ann, "L>R:1"), add_program(ann, []))
    requests = [
      ("{program.path}/splices", program.splice_json(0, 0, [turn])),
      ("/phrases/{turn}/mirror", `{"revision":1}`),
    ]

    statuses =
      simulate(only: [], () => tasks.map(requests, ((path, body)) => ann.post(path, body).status()))
    expect statuses == [200, 200]
    expect column(program.draft(), "steps.lead", "move.start.foot") == "right"
  })
}

test "each section shows its steps, and the beat on which each partner starts it" {
  with_server(() => {
    ann = add_coach("ann")
    uneven = ann.post("/phrases", phrase_json(`"name":"a"`, "L>R:1 R>L:1", "L>L:3")).int_at("id")
    draft = add_program(ann, [uneven, uneven]).draft()
    expect draft.json_at("sections.1.starts_on") == `{"lead":3.00,"follow":4.00}`
    expect draft.json_at("sections.1.step_ids") == `{"lead":[3,4],"follow":[2]}`
  })
}

test "each section shows its phrase, and which way round that is" {
  with_server(() => {
    ann = add_coach("ann")
    (turn, glide) = (add_phrase(ann, "L>R:1"), add_phrase(ann, "R>R:4"))
    draft = add_program(ann, [turn, -glide, -turn]).draft()
    expect column(draft, "sections", "phrase_id") == "{turn} {glide} {turn}"
    expect column(draft, "sections", "is_mirrored") == "false true true"
  })
}

test "the five best links are offered, starting with one that evens the partners' beats" {
  with_server(() => {
    ann = add_coach("ann")
    for (lead, follow) in [(1, 3), (1, 1), (2, 2), (4, 2), (3, 3), (3, 1), (4, 4)] {
      fields = "\"name\":\"{lead}-{follow}\",\"is_link\":true"
      _ = ann.post("/phrases", phrase_json(fields, "R>L:{lead}", "r>l:{follow}"))
    }

    uneven = add_duet(ann, "L>R:1", "l>r:2")
    program = add_program(ann, [uneven, uneven])
    broken = program.draft()
    expect column(broken, "breaks.0.links", "name") == "3-1 4-2 1-1 2-2 3-3"
    expect broken.json_at("breaks.0.links.0.beats") == `{"lead":3.00,"follow":1.00}`
    best = broken.int_at("breaks.0.links.0.phrase_id")
    expect program.splice(1, 0, [best]).text_at("status") == "ready"
  })
}

test "each request about a draft is refused if it names another revision" {
  with_server(() => {
    ann = add_coach("ann")
    program = add_program(ann, [add_phrase(ann, "L>R:1")])
    before = program.draft()
    for revision in [1, 3] {
      for (method, route, fields) in [
        ("POST", "splices", `,"at":0,"remove":1`),
        ("POST", "splices/preview", `,"at":0,"remove":1`),
        ("PUT", "accents", `,"accents":[]`),
        ("POST", "versions", ""),
      ] {
        reply = ann.call(method, "{program.path}/{route}", "\{\"revision\":{revision}{fields}}")
        expect reply.text_at("code") == "stale_revision"
      }
    }

    expect program.draft().body == before.body
  })
}

test "every break is shown, by each partner's own ends, until an edit of the link mends them all" {
  with_server(() => {
    ann = add_coach("ann")
    turn = add_duet(ann, "L>R:1", "l>r:1")
    link = add_link(ann, "R>L:1")
    program = add_program(ann, [turn, link, turn])
    broken = program.draft()
    expect column(broken, "breaks", "at") == "1 2"
    for at in 0..2 {
      expect broken.json_at("breaks.{at}.disagree") == `{"lead":[],"follow":["direction"]}`
    }

    _ = ann.put("/phrases/{link}", phrase_json(`"revision":1`, "R>L:1", "r>l:1"))
    expect program.draft().int_at("breaks.size") == 0
    expect ann.get("/phrases").json_at("items.1")
      == "\{\"id\":{link},\"revision\":2,\"name\":\"link\",\"is_link\":true}"
  })
}
