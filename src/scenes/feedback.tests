import json
import keys
import tasks
import server/scenarios
import ./clients {
  add_coach, add_phrase, add_program, column, copy_phrase, edit_phrase, fake_keys, new_program,
  with_server,
}
import ./couples { Couple, add_couple, cast }

with scenarios
with Keys, keys.KeyChecks = fake_keys()

test "feedback follows its step as that's moved and mirrored, and is set aside once it's removed" {
  with_server(() => {
    ann = add_coach("ann")
    (turn, glide) = (add_phrase(ann, "L>R:1"), add_phrase(ann, "R>R:4"))
    program = add_program(ann, [turn, glide])
    id = program.comment(ann, "lead", 1).int_at("id")
    list = "{program.path}/feedback"

    _ = program.splice(0, 2, [glide, turn])
    expect ann.get(list).text_at("items.0.step.beat") == "5.00"
    expect column(ann.get(list), "items", "state") == "attached"

    _ = program.splice(1, 1, [-turn])
    expect column(ann.get(list), "items", "state") == "step_changed"

    expect program.splice(1, 1, [glide]).json_at("set_aside_feedback") == "[{id}]"
    expect ann.get(list).text_at("items.0.written_for.start.foot") == "left"

    // The phrase's return is a new use of it.
    _ = program.splice(0, 0, [turn])
    expect column(ann.get(list), "items", "state") == "set_aside"
    expect program.comment(ann, "lead", 1).text_at("code") == "no_such_step"
  })
}

test "feedback stays with one use of a phrase, and passes to an edited copy that keeps its step" {
  with_server(() => {
    ann = add_coach("ann")
    turn = add_phrase(ann, "L>R:1 R>L:1")
    program = add_program(ann, [turn, turn])
    for step in [1, 3, 4] { _ = program.comment(ann, "follow", step) }

    variation = copy_phrase(ann, turn)
    _ = edit_phrase(ann, variation, "L>L:4", "L>R:3 #1=R>L:1")
    _ = program.splice(1, 1, [variation])

    listed = ann.get("{program.path}/feedback")
    expect column(listed, "items", "state") == "attached set_aside attached"
    expect listed.text_at("items.2.step.beat") == "6.00"
  })
}

test "feedback and accents follow a phrase that changes places with its copy" {
  with_server(() => {
    ann = add_coach("ann")
    turn = add_phrase(ann, "L>R:1")
    copied = ann.post("/phrases/{turn}/copies", `{"name":"back","is_mirrored":true}`).int_at("id")
    program = add_program(ann, [turn, copied])
    _ = (program.comment(ann, "lead", 1), program.set_accents([(1, 1)]))

    expect column(program.splice(0, 2, [copied, turn]), "accents", "state") == "step_moved"
    listed = ann.get("{program.path}/feedback")
    expect column(listed, "items", "state") == "attached"
    expect column(listed, "items", "step.beat") == "2.00"
  })
}

test "feedback stays with a section when its mirror image is put in front of it" {
  with_server(() => {
    ann = add_coach("ann")
    turn = add_phrase(ann, "L>R:1")
    program = add_program(ann, [add_phrase(ann, "R>L:1"), turn])
    _ = (program.comment(ann, "follow", 2), program.splice(0, 2, [-turn, turn]))
    listed = ann.get("{program.path}/feedback")
    expect column(listed, "items", "state") == "attached"
    expect column(listed, "items", "step.beat") == "2.00"
  })
}

test "a skater sees feedback against the approved steps" {
  with_server(() => {
    Couple { coach, program, follow, .. } = add_couple(new_program("L>R:1"))
    expect program.comment(follow.client, "follow", 1).text_at("code") == "no_such_step"
    _ = program.approve()
    expect program.comment(follow.client, "follow", 1).int_at("author_id") == follow.id

    _ = program.splice(0, 1, [add_phrase(coach, "R>L:1")])
    _ = program.comment(coach, "follow", 2)
    list = "{program.path}/feedback"
    expect column(follow.client.get(list), "items", "state") == "attached"
    _ = program.approve()
    expect column(follow.client.get(list), "items", "state") == "set_aside attached"
  })
}

test "a skater deletes their own feedback, and the coach anyone's" {
  with_server(() => {
    Couple { coach, program, follow, .. } = add_couple(new_program("L>R:1")).approved()
    paths = [coach, follow.client, follow.client].map(author => {
      "{program.path}/feedback/{program.comment(author, "lead", 1).int_at("id")}"
    })

    expect follow.client.delete(paths[0]).status() == 404
    expect follow.client.delete(paths[1]).status() == 204
    expect add_coach("bo").delete(paths[2]).status() == 404
    expect coach.delete(paths[2]).status() == 204
    expect coach.get("{program.path}/feedback").int_at("items.size") == 1
  })
}

test "feedback is only deleted through its own program" {
  with_server(() => {
    ann = add_coach("ann")
    turn = add_phrase(ann, "L>R:1")
    programs = List.filled_by(3, _ => add_program(ann, [turn]))
    Couple { lead, follow, .. } = add_couple(programs[0]).approved()
    for program in programs[1..] { _ = cast(program, lead, follow).approved() }

    id = programs[1].comment(follow.client, "follow", 1).int_at("id")
    for client in [ann, follow.client] {
      for at in [0, 2] {
        expect client.delete("{programs[at].path}/feedback/{id}").status() == 404
      }
    }

    expect column(ann.get("{programs[1].path}/feedback"), "items", "text") == "Bend, says tess"
  })
}

test "feedback has from 1 to 2,000 characters" {
  with_server(() => {
    program = new_program("L>R:1")
    for (size, status) in [(0, 400), (2000, 201), (2001, 400)] {
      body = json.object().put("partner", "lead").put("step_id", 1).put("text", "é".repeat(size))
      expect program.coach.post("{program.path}/feedback", body.finish()).status() == status
    }
  })
}

test "feedback that races its step's removal is set aside or refused, and never lands on another" {
  with_server(() => {
    ann = add_coach("ann")
    program = add_program(ann, [add_phrase(ann, "L>R:1")])
    requests = [
      ("feedback", `{"partner":"follow","step_id":1,"text":"Bend"}`),
      ("splices", program.splice_json(0, 1, [add_phrase(ann, "L>R:1")])),
    ]

    statuses = simulate(
      only: [],
      () => tasks.map(
        requests,
        ((route, body)) => ann.post("{program.path}/{route}", body).status(),
      ),
    )
    expect statuses[0] is 201 | 409 and statuses[1] == 200
    expect column(ann.get("{program.path}/feedback"), "items", "state")
      == if statuses[0] == 201 { "set_aside" } else { "" }
  })
}

test "feedback comes a page at a time, and none is missed" {
  with_server(() => {
    ann = add_coach("ann")
    program = add_program(ann, [add_phrase(ann, "L>R:1 R>L:1 L>R:1")])
    for step in [3, 1, 2] { _ = program.comment(ann, "follow", step) }
    list = "{program.path}/feedback?limit=2"
    first = ann.get(list)
    expect column(first, "items", "step.id") == "3 1"
    expect column(ann.get("{list}&after={first.text_at("next")}"), "items", "step.id") == "2"
  })
}
