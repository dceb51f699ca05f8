// What people mustn't be able to tell, even from a count or a refusal.
import keys
import server/scenarios
import server/two_worlds
import ./clients {
  add_coach, add_duet, add_program, add_skater, admin, column, fake_keys, with_server,
}
import ./couples { Couple, add_couple }

with scenarios
with Keys, keys.KeyChecks = fake_keys()

// A program with an accent and a piece of feedback, for outsiders not to learn of.
fn marked_program() -> Couple {
  ann = add_coach("ann")
  couple = add_couple(add_program(ann, [add_duet(ann, "L>R:1 R>L:1", "r>r:2")]))
  _ = (couple.program.set_accents([(2, 2)]), couple.approved())
  _ = couple.program.comment(ann, "follow", 1)
  couple
}

// Both drafts are ready to approve, since skaters are shown the status.
test "skaters can't tell how the draft has changed since its approval" {
  set_time_limit(10m)
  two_worlds.run(with_server, worlds => {
    Couple { coach: ann, program, lead, follow } = marked_program()
    (short, long) = (add_duet(ann, "L>L:1", "r>r:1"), add_duet(ann, "R>L:3", "l>r:1 r>r:2"))
    _ = worlds.secretly_either(
      owner: ann,
      outsiders: [lead.client, follow.client],
      () => {
        _ = program.splice(1, 0, [short])
        program.comment(ann, "lead", 3)
      },
      () => {
        _ = (program.splice(0, 1, [long]), program.set_accents([(2, 3)], "follow"))
        program.comment(ann, "follow", 2)
      },
    )
    worlds.also_get(["{program.path}/changes?since=1", "{program.path}/feedback?limit=1"])
  })
}

test "to all but its coach and its skaters, a program looks like one that was deleted" {
  with_server(() => {
    program = marked_program().program
    feedback_id = program.coach.get("{program.path}/feedback").int_at("items.0.id")
    outsiders = [add_skater(program.coach, "meryl").client, add_coach("bo"), admin()]
    var requests: List<(Text, Text, Text)> = [
      ("PUT", "/skaters", "\{}"),
      ("PUT", "/learned", `{"version":1}`),
      ("POST", "/feedback", `{"partner":"lead","step_id":1,"text":"Hello"}`),
      ("POST", "/feedback", `{"partner":"lead","step_id":9,"text":"Hello"}`),
      ("DELETE", "/feedback/{feedback_id}", ""),
      ("DELETE", "", ""),
    ]

    for path in ["", "/draft", "/versions/1", "/changes", "/changes?since=1", "/feedback"] {
      requests.push(("GET", path, ""))
    }

    for revision in [1, program.draft().int_at("revision")] {
      splice = "\{\"revision\":{revision},\"at\":0}"
      requests.push(("POST", "/splices", splice))
      requests.push(("POST", "/splices/preview", splice))
      requests.push(("POST", "/splices/fits", splice))
      requests.push(("PUT", "/accents", "\{\"revision\":{revision},\"accents\":[]}"))
      requests.push(("PUT", "/music", "\{\"revision\":{revision},\"beats\":2}"))
      requests.push(("POST", "/versions", "\{\"revision\":{revision}}"))
    }

    [while_there, once_deleted] = [false, true].map(is_deleted => {
      if is_deleted { expect program.coach.delete(program.path).status() == 204 }
      outsiders.flat_map(outsider => {
        expect outsider.get("/programs").int_at("items.size") == 0
        requests.map(((method, path, body)) => {
          reply = outsider.call(method, "{program.path}{path}", body)
          expect reply.status() is 403 | 404
          "{reply.status()} {reply.body}"
        })
      })
    }) else panic("there are two")

    expect while_there == once_deleted
  })
}

test "feedback on a step that the draft has changed shows skaters the move that it was written for" {
  with_server(() => {
    Couple { program, follow, .. } = marked_program()
    phrase = program.draft().int_at("sections.0.phrase_id")
    _ = (program.splice(0, 1, [-phrase]), program.comment(program.coach, "follow", 1))
    listed = follow.client.get("{program.path}/feedback")
    expect column(listed, "items", "state") == "attached step_changed"
    expect column(listed, "items", "written_for.start.foot") == "right left"
    expect column(listed, "items", "step.move.start.foot") == "right right"
  })
}
