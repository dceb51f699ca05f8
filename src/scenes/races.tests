// What a write has checked is still true when it commits. The second request is sent at each point
// during the first, on a database that's slow enough to tell those apart.
import keys
import tasks
import server/scenarios { Reply, set_peer, wait }
import server/test_db
import ./clients {
  add_coach, add_phrase, add_program, add_skater, admin, column, fake_keys, named, new_program,
  send, with_server,
}
import ./couples { Couple, add_couple }

with scenarios
with Keys, keys.KeyChecks = fake_keys()

// A negative `head_start` sends the second request first.
fn overlap(head_start: Int, first: fn() -> Reply, second: fn() -> Reply) -> List<Int> {
  set_peer("sql", :slow(100ms))

  // Give each core its connections now, since opening one takes longer than a request.
  _ = tasks.map_index(8, _ => admin().get("/programs/1").status())
  replies = tasks.map_index(2, at => {
    wait(100ms * max(0, if at == 0 { -head_start } else { head_start }))
    if at == 0 { first() } else { second() }
  })

  set_peer("sql", :ok)
  replies.map(reply => reply.status())
}

test "a phrase that's deleted as it's spliced in is either kept or not used" {
  head_start = each(-4..=4)
  with_server(() => {
    ann = add_coach("ann")
    (turn, program) = (add_phrase(ann, "L>R:1"), add_program(ann, []))
    body = program.splice_json(0, 0, [turn])
    statuses = overlap(
      head_start,
      () => ann.post("{program.path}/splices", body),
      () => ann.delete("/phrases/{turn}"),
    )
    expect statuses == [200, 409] or statuses == [404, 204]
  })
}

test "a phrase that's mirrored at any point in a splice isn't left stale in the draft" {
  head_start = each(-4..=4)
  with_server(() => {
    ann = add_coach("ann")
    (turn, program) = (add_phrase(ann, "L>R:1"), add_program(ann, []))
    body = program.splice_json(0, 0, [turn])
    statuses = overlap(
      head_start,
      () => ann.post("{program.path}/splices", body),
      () => ann.post("/phrases/{turn}/mirror", `{"revision":1}`),
    )
    expect statuses == [200, 200]
    expect column(program.draft(), "steps.lead", "move.start.foot") == "right"
  })
}

test "feedback from a skater who's just losing the program is saved or gets 404" {
  (head_start, is_deleted) = (each(-4..=4), each(false, true))
  with_server(() => {
    Couple { coach, program, follow, .. } = add_couple(new_program("L>R:1")).approved()
    statuses = overlap(
      head_start,
      () => program.comment(follow.client, "follow", 1),
      () => if is_deleted { coach.delete(program.path) } else { program.clear_skaters() },
    )

    expect statuses[0] is 201 | 404 and statuses[1] == if is_deleted { 204 } else { 200 }
    expect test_db.rows("select id from feedback").size
      == Int(statuses[0] == 201 and not is_deleted)
  })
}

test "a skater can mark a version as learned just as the partners change parts" {
  head_start = each(-4..=4)
  with_server(() => {
    Couple { coach, program, lead, follow } = add_couple(new_program("L>R:1")).approved()
    statuses = overlap(
      head_start,
      () => program.learn(follow),
      () => program.set_skaters(follow.id, lead.id),
    )
    expect statuses == [204, 200]
    expect coach.get("{program.path}/changes").int_at("follow.relearn.size") == 1
  })
}

test "of two requests for the last place under a limit, one is refused" {
  is_feedback = each(false, true)
  with_server(() => {
    Couple { coach, program, follow, .. } = add_couple(new_program("L>R:1")).approved()
    _ = program.comment(follow.client, "follow", 1)
    send("""
      insert into account (name, role, coach_id)
      select name, role, coach_id from account, generate_series(1, 997) where name = 'tess'
      """)

    send("""
      insert into feedback (program_id, author_id, partner, step_id, written_for, text)
      select program_id, author_id, partner, step_id, written_for, text
      from feedback, generate_series(1, 998)
      """)

    statuses = if is_feedback {
      overlap(
        0,
        () => program.comment(follow.client, "lead", 1),
        () => program.comment(follow.client, "lead", 1),
      )
    } else {
      overlap(
        0,
        () => coach.post("/skaters", named("meryl")),
        () => coach.post("/skaters", named("gabi")),
      )
    }

    expect statuses.sorted() == [201, 409]
  })
}

test "an approval that races a change of music is never of the wrong length" {
  head_start = each(-4..=4)
  with_server(() => {
    program = new_program("L>R:1")
    statuses = overlap(
      head_start,
      () => program.coach.post("{program.path}/versions", `{"revision":2}`),
      () => program.coach.put("{program.path}/music", `{"revision":2,"beats":2}`),
    )
    expect statuses == [201, 200] or statuses == [409, 200]
    expect program.draft().text_at("status") == "unfinished"
    expect test_db.rows("select number from version").size == Int(statuses[0] == 201)
  })
}

test "two requests that each name one part both count, unless they name the same skater" {
  (head_start, is_same) = (each(-2..=2), each(false, true))
  with_server(() => {
    ann = add_coach("ann")
    (scott, tess) = (add_skater(ann, "scott"), add_skater(ann, "tess"))
    (path, follow) = (add_program(ann, []).path, if is_same { scott.id } else { tess.id })
    statuses = overlap(
      head_start,
      () => ann.put("{path}/skaters", "\{\"lead_id\":{scott.id}}"),
      () => ann.put("{path}/skaters", "\{\"follow_id\":{follow}}"),
    )

    expect statuses.sorted() == [200, if is_same { 400 } else { 200 }]
    cast = ann.get(path)
    expect cast.json_at("lead_id") == if statuses[0] == 200 { "{scott.id}" } else { "null" }
    expect cast.json_at("follow_id") == if statuses[1] == 200 { "{follow}" } else { "null" }
  })
}
