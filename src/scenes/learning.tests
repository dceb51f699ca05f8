import keys
import tasks
import server/scenarios
import ./clients { add_coach, add_phrase, add_program, add_skater, column, fake_keys, with_server }

with scenarios
with Keys, keys.KeyChecks = fake_keys()

test "each skater is told what's changed since the version that they learned" {
  with_server(() => {
    ann = add_coach("ann")
    (scott, tess) = (add_skater(ann, "scott"), add_skater(ann, "tess"))
    two = add_phrase(ann, "L>L:2")
    program = add_program(ann, [two, two, two])
    (changes, learned) = ("{program.path}/changes", "{program.path}/learned")
    _ = (program.set_skaters(scott.id, tess.id), program.set_accents([(1, 1), (3, 2), (5, 3)]))
    expect tess.client.get(changes).text_at("code") == "not_approved"
    _ = program.approve()
    expect tess.client.put(learned, `{"version":1}`).status() == 204

    // The coach sees what a change would cost before the skaters hear of it.
    spliced = program.splice(1, 1, [add_phrase(ann, "L>L:3")])
    expect column(spliced, "since_approval.follow.relearn", "reason") == "new moved"
    expect tess.client.get(changes).int_at("follow.relearn.size") == 0

    _ = program.approve()
    told = tess.client.get(changes)
    expect column(told, "follow.relearn", "reason") == "new moved"
    expect told.text_at("follow.relearn.1.was.beat") == "5.00"
    expect column(told, "follow.dropped", "id") == "2"
    expect column(told, "lost_accents", "state") == "step_removed step_moved"
    expect column(told, "lead.relearn", "reason") == "new new new"
    expect column(scott.client.get("{changes}?since=1"), "lead.relearn", "reason") == "new moved"

    expect tess.client.put(learned, `{"version":2}`).status() == 204
    expect tess.client.get(changes).int_at("follow.relearn.size") == 0
  })
}

test "a skater who takes over a part has all of it to learn" {
  with_server(() => {
    ann = add_coach("ann")
    (scott, tess) = (add_skater(ann, "scott"), add_skater(ann, "tess"))
    program = add_program(ann, [add_phrase(ann, "L>L:2")])
    _ = (program.set_skaters(scott.id, tess.id), program.approve())
    learned = "{program.path}/learned"
    for skater in [scott, tess] { _ = skater.client.put(learned, `{"version":1}`) }
    expect tess.client.put(learned, `{"version":2}`).text_at("code") == "not_approved"
    expect ann.put(learned, `{"version":1}`).status() == 403

    _ = program.set_skaters(add_skater(ann, "charlie").id, tess.id)
    told = ann.get("{program.path}/changes")
    expect told.int_at("lead.relearn.size") == 1 and told.int_at("follow.relearn.size") == 0
  })
}

test "a skater learns one version of one program, and may compare with any other" {
  part = each("lead", "follow")
  with_server(() => {
    ann = add_coach("ann")
    (scott, tess) = (add_skater(ann, "scott"), add_skater(ann, "tess"))
    two = add_phrase(ann, "L>L:2")
    programs = List.filled_by(3, _ => add_program(ann, [two]))
    for program in programs {
      _ = (program.set_skaters(scott.id, tess.id), program.approve())
      _ = (program.splice(1, 0, [two]), program.approve())
    }

    skater = if part == "lead" { scott.client } else { tess.client }
    path = programs[1].path
    expect skater.put("{path}/learned", `{"version":0}`).text_at("code") == "not_approved"
    expect skater.put("{path}/learned", `{"version":2}`).status() == 204
    expect programs.map(
      program => skater.get("{program.path}/changes").int_at("{part}.relearn.size")
    ) == [2, 0, 2]

    earlier = skater.get("{path}/changes?since=1")
    expect earlier.int_at("version") == 2 and earlier.int_at("{part}.since") == 1
    expect column(earlier, "{part}.relearn", "step.beat") == "3.00"
    for number in [0, 3] {
      expect skater.get("{path}/changes?since={number}").status() == 404
      expect skater.get("{path}/versions/{number}").status() == 404
    }
  })
}

test "a skater who leaves a part and comes back has all of it to learn" {
  with_server(() => {
    ann = add_coach("ann")
    (scott, tess) = (add_skater(ann, "scott"), add_skater(ann, "tess"))
    program = add_program(ann, [add_phrase(ann, "L>L:2")])
    _ = (program.set_skaters(scott.id, tess.id), program.approve())
    for skater in [scott, tess] {
      _ = skater.client.put("{program.path}/learned", `{"version":1}`)
    }

    expect program.clear_skaters().json_at("lead_id") == "null"

    _ = program.set_skaters(scott.id, tess.id)
    told = ann.get("{program.path}/changes")
    expect told.int_at("lead.relearn.size") == 1 and told.int_at("follow.relearn.size") == 1
  })
}

test "what a skater learns just as they're replaced doesn't pass to the next one" {
  with_server(() => {
    ann = add_coach("ann")
    (tess, next) = (add_skater(ann, "tess"), add_skater(ann, "meryl"))
    program = add_program(ann, [add_phrase(ann, "L>L:2")])
    _ = (program.set_skaters(add_skater(ann, "scott").id, tess.id), program.approve())
    requests = [
      (tess.client, "learned", `{"version":1}`),
      (ann, "skaters", "\{\"follow_id\":{next.id}}"),
    ]

    statuses = simulate(
      only: [],
      () => tasks.map(
        requests,
        ((client, route, body)) => client.put("{program.path}/{route}", body).status(),
      ),
    )
    expect statuses[0] is 204 | 404 and statuses[1] == 200
    expect next.client.get("{program.path}/changes").int_at("follow.relearn.size") == 1
  })
}
