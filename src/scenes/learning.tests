import keys
import tasks
import server/scenarios
import ./clients {
  add_coach, add_phrase, add_program, add_skater, column, fake_keys, new_program, with_server,
}
import ./couples { Couple, add_couple, cast }

with scenarios
with Keys, keys.KeyChecks = fake_keys()

test "each skater is told what's changed since the version that they learned" {
  with_server(() => {
    ann = add_coach("ann")
    two = add_phrase(ann, "L>L:2")
    Couple { program, lead, follow, .. } = add_couple(add_program(ann, [two, two, two]))
    changes = "{program.path}/changes"
    _ = program.set_accents([(1, 1), (3, 2), (5, 3)])
    expect follow.client.get(changes).text_at("code") == "not_approved"
    _ = program.approve()
    expect program.learn(follow).status() == 204

    // The coach sees what a change would cost before the skaters hear of it.
    spliced = program.splice(1, 1, [add_phrase(ann, "L>L:3")])
    expect column(spliced, "since_approval.follow.relearn", "reason") == "new moved"
    expect follow.client.get(changes).int_at("follow.relearn.size") == 0

    _ = program.approve()
    told = follow.client.get(changes)
    expect column(told, "follow.relearn", "reason") == "new moved"
    expect told.text_at("follow.relearn.1.was.beat") == "5.00"
    expect column(told, "follow.dropped", "id") == "2"
    expect column(told, "lost_accents", "state") == "step_removed step_moved"
    expect column(told, "lead.relearn", "reason") == "new new new"
    expect column(lead.client.get("{changes}?since=1"), "lead.relearn", "reason") == "new moved"

    expect program.learn(follow, 2).status() == 204
    expect follow.client.get(changes).int_at("follow.relearn.size") == 0
  })
}

test "a skater who takes over a part has all of it to learn" {
  with_server(() => {
    Couple { coach, program, follow, .. } = add_couple(new_program("L>L:2")).approved().learned()
    expect program.learn(follow, 2).text_at("code") == "not_approved"
    expect coach.put("{program.path}/learned", `{"version":1}`).status() == 403

    _ = program.set_skaters(add_skater(coach, "charlie").id, follow.id)
    told = coach.get("{program.path}/changes")
    expect told.int_at("lead.relearn.size") == 1 and told.int_at("follow.relearn.size") == 0
  })
}

test "a skater learns one version of one program, and may compare with any other" {
  part = each("lead", "follow")
  with_server(() => {
    ann = add_coach("ann")
    two = add_phrase(ann, "L>L:2")
    programs = List.filled_by(3, _ => add_program(ann, [two]))
    couple = add_couple(programs[0])
    for program in programs {
      _ = cast(program, couple.lead, couple.follow).approved()
      _ = (program.splice(1, 0, [two]), program.approve())
    }

    (skater, path) = (couple.skater(part), programs[1].path)
    expect programs[1].learn(skater, 0).text_at("code") == "not_approved"
    expect programs[1].learn(skater, 2).status() == 204
    expect programs.map(
      program => skater.client.get("{program.path}/changes").int_at("{part}.relearn.size")
    ) == [2, 0, 2]

    earlier = skater.client.get("{path}/changes?since=1")
    expect earlier.int_at("version") == 2 and earlier.int_at("{part}.since") == 1
    expect column(earlier, "{part}.relearn", "step.beat") == "3.00"
    for number in [0, 3] {
      expect skater.client.get("{path}/changes?since={number}").status() == 404
      expect skater.client.get("{path}/versions/{number}").status() == 404
    }
  })
}

test "a skater who leaves a part and comes back has all of it to learn" {
  with_server(() => {
    Couple { coach, program, lead, follow } = add_couple(new_program("L>L:2")).approved().learned()
    expect program.clear_skaters().json_at("lead_id") == "null"

    _ = program.set_skaters(lead.id, follow.id)
    told = coach.get("{program.path}/changes")
    expect told.int_at("lead.relearn.size") == 1 and told.int_at("follow.relearn.size") == 1
  })
}

test "what a skater learns just as they're replaced doesn't pass to the next one" {
  with_server(() => {
    Couple { coach, program, follow, .. } = add_couple(new_program("L>L:2")).approved()
    next = add_skater(coach, "meryl")
    statuses = simulate(only: [], () => tasks.map_index(2, at => {
      if at == 0 { return program.learn(follow).status() }
      coach.put("{program.path}/skaters", "\{\"follow_id\":{next.id}}").status()
    }))

    expect statuses[0] is 204 | 404 and statuses[1] == 200
    expect next.client.get("{program.path}/changes").int_at("follow.relearn.size") == 1
  })
}
