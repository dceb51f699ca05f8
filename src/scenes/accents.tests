import keys
import server/scenarios
import ./clients { add_coach, add_phrase, add_program, column, fake_keys, with_server }

with scenarios
with Keys, keys.KeyChecks = fake_keys()

test "an accent loses its step when that's moved off the beat or removed" {
  with_server(() => {
    ann = add_coach("ann")
    two = add_phrase(ann, "L>L:2")
    program = add_program(ann, [two, two, two])
    marked = program.set_accents([(1, 1), (3, 2), (5, 3)])
    expect column(marked, "accents", "state") == "on_its_step on_its_step on_its_step"

    longer = program.splice(1, 1, [add_phrase(ann, "L>L:2.5")])
    expect column(longer, "accents", "state") == "on_its_step step_removed step_moved"
    expect longer.text_at("accents.2.step.beat") == "5.50"
    expect program.splice(1, 1, [two]).text_at("accents.2.state") == "on_its_step"
  })
}

test "an accent names one of the draft's steps, or the one that it has lost" {
  with_server(() => {
    ann = add_coach("ann")
    two = add_phrase(ann, "L>L:2")
    program = add_program(ann, [two, two, two])
    _ = (program.set_accents([(1, 1)]), program.splice(0, 1, []), program.splice(0, 1, []))
    expect program.set_accents([(1, 2)]).text_at("code") == "no_such_step"
    expect program.set_accents([(0, 3)]).status() == 400
    expect column(program.set_accents([(1, 1), (1, 3)]), "accents", "state")
      == "step_removed on_its_step"
  })
}

test "a version keeps the accents that it was approved with, lost or not" {
  with_server(() => {
    ann = add_coach("ann")
    program = add_program(ann, [add_phrase(ann, "L>R:2 R>L:2")])
    _ = (program.set_accents([(4, 2)]), program.approve())
    expect program.set_accents([(3, 2)]).text_at("status") == "ready"
    expect column(ann.get("{program.path}/versions/1"), "accents", "state") == "step_moved"
  })
}
