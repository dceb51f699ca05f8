import keys
import tasks
import server/scenarios
import ./clients { add_coach, add_link, add_phrase, add_program, column, fake_keys, with_server }

with scenarios
with Keys, keys.KeyChecks = fake_keys()

test "replacing a passage retimes the steps after it" {
  with_server(() => {
    ann = add_coach("ann")
    (short, long) = (add_phrase(ann, "L>L:1"), add_phrase(ann, "L>R:0.5 R>L:3"))
    program = add_program(ann, [short, short, short])
    spliced = program.splice(1, 1, [long])
    expect column(spliced, "steps.lead", "id") == "1 4 5 3"
    expect column(spliced, "steps.follow", "beat") == "1.00 2.00 2.50 5.50"
    expect spliced.text_at("beats.lead") == "5.50" and program.draft().body == spliced.body
  })
}

test "a section is mirrored in place, and its steps stay the same steps" {
  with_server(() => {
    ann = add_coach("ann")
    turn = add_phrase(ann, "L>R:1")
    mirrored = add_program(ann, [turn, turn]).splice(1, 1, [-turn])
    expect column(mirrored, "steps.lead", "move.start.foot") == "left right"
    expect column(mirrored, "steps.lead", "id") == "1 2"
  })
}

test "a preview shows what a splice would do, and saves nothing" {
  with_server(() => {
    ann = add_coach("ann")
    program = add_program(ann, [add_phrase(ann, "L>R:1")])
    (before, body) = (program.draft(), program.splice_json(0, 1, [add_phrase(ann, "R>R:2")]))
    preview = ann.post("{program.path}/splices/preview", body)
    expect program.draft().body == before.body
    expect ann.post("{program.path}/splices", body).body == preview.body
  })
}

test "a splice that's refused changes nothing" {
  with_server(() => {
    ann = add_coach("ann")
    turn = add_phrase(ann, "L>R:1")
    program = add_program(ann, [turn, turn])
    before = program.draft()
    expect program.splice(1, 2, []).text_at("code") == "no_such_passage"
    expect program.splice(-1, 1, []).status() == 400
    expect program.splice(0, 2, [turn]).text_at("code") == "ambiguous_passage"
    expect program.splice(0, 0, List.filled(199, turn)).text_at("code") == "too_long"
    expect program.splice(0, 0, [add_phrase(add_coach("bo"), "L>L:1")]).status() == 404
    expect program.draft().body == before.body
  })
}

test "a phrase can't be deleted while a draft uses it" {
  with_server(() => {
    ann = add_coach("ann")
    turn = add_phrase(ann, "L>R:1")
    (first, second) = (add_program(ann, [turn]), add_program(ann, [turn]))
    expect ann.delete(first.path).status() == 204
    expect ann.delete("/phrases/{turn}").text_at("code") == "phrase_in_use"
    _ = second.splice(0, 1, [])
    expect ann.delete("/phrases/{turn}").status() == 204
  })
}

test "of two splices at once, one is told to read the draft again" {
  with_server(() => {
    ann = add_coach("ann")
    program = add_program(ann, [add_phrase(ann, "L>R:1"), add_phrase(ann, "R>L:1")])
    body = program.splice_json(0, 1, [])
    statuses = tasks.map_index(2, _ => ann.post("{program.path}/splices", body).status())
    expect statuses.sorted() == [200, 409] and program.draft().int_at("sections.size") == 1
  })
}

test "where the ends disagree, the coach's own linking moves are offered, and one mends it" {
  with_server(() => {
    ann = add_coach("ann")
    link = add_link(ann, "L>r:2")
    _ = (add_link(ann, "R>R:1"), add_phrase(ann, "R>l:1"), add_link(add_coach("bo"), "R>l:1"))
    program = add_program(ann, [add_phrase(ann, "L>R:1"), add_phrase(ann, "l>l:1")])
    broken = program.draft()
    expect column(broken, "breaks", "at") == "1"
    expect broken.json_at("breaks.0.disagree.follow") == `["foot","direction"]`
    expect column(broken, "breaks.0.links", "phrase_id") == "{link}"
    expect broken.json_at("breaks.0.links.0.is_mirrored") == "true"
    expect program.splice(1, 0, [-link]).int_at("breaks.size") == 0
  })
}
