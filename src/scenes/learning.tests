import keys
import server/scenarios
import ./clients { add_coach, add_phrase, add_program, add_skater, column, fake_keys, with_server }

with scenarios
with Keys, keys.KeyChecks = fake_keys()

test "each skater is told what's changed since the version that they learned" {
  with_server(() => {
    ann = add_coach("ann")
    (scott, tess) = (add_skater(ann, "scott"), add_skater(ann, "tess"))
    two = add_phrase(ann, "L>L:2")
    program = add_program(ann, [two, two, two])
    (changes, learned) = ("{program.path}/changes", "{program.path}/learned")
    _ = (program.set_skaters(scott.id, tess.id), program.set_accents([(1, 1), (3, 2), (5, 3)]))
    expect tess.client.get(changes).text_at("code") == "not_approved"
    _ = program.approve()
    expect tess.client.put(learned, `{"version":1}`).status() == 204

    // The coach sees what a change would cost before the skaters hear of it.
    spliced = program.splice(1, 1, [add_phrase(ann, "L>L:3")])
    expect column(spliced, "since_approval.follow.relearn", "reason") == "new moved"
    expect tess.client.get(changes).int_at("follow.relearn.size") == 0

    _ = program.approve()
    told = tess.client.get(changes)
    expect column(told, "follow.relearn", "reason") == "new moved"
    expect told.text_at("follow.relearn.1.was.beat") == "5.00"
    expect column(told, "follow.dropped", "id") == "2"
    expect column(told, "lost_accents", "state") == "step_removed step_moved"
    expect column(told, "lead.relearn", "reason") == "new new new"
    expect column(scott.client.get("{changes}?since=1"), "lead.relearn", "reason") == "new moved"

    expect tess.client.put(learned, `{"version":2}`).status() == 204
    expect tess.client.get(changes).int_at("follow.relearn.size") == 0
  })
}

test "a skater who takes over a part has all of it to learn" {
  with_server(() => {
    ann = add_coach("ann")
    (scott, tess) = (add_skater(ann, "scott"), add_skater(ann, "tess"))
    program = add_program(ann, [add_phrase(ann, "L>L:2")])
    _ = (program.set_skaters(scott.id, tess.id), program.approve())
    learned = "{program.path}/learned"
    for skater in [scott, tess] { _ = skater.client.put(learned, `{"version":1}`) }
    expect tess.client.put(learned, `{"version":2}`).text_at("code") == "not_approved"
    expect ann.put(learned, `{"version":1}`).status() == 403

    _ = program.set_skaters(add_skater(ann, "charlie").id, tess.id)
    told = ann.get("{program.path}/changes")
    expect told.int_at("lead.relearn.size") == 1 and told.int_at("follow.relearn.size") == 0
  })
}
