// Where both partners have the same steps and ids, giving one of them the other's goes unseen. So
// here one partner is busy and the other calm, and each scene is played both ways round.
import keys
import server/scenarios { TestClient }
import ./clients {
  Program, Skater, add_coach, add_duet, add_program, add_skater, column, fake_keys, with_server,
}
import ./couples { Couple, add_couple, cast }

with scenarios
with Keys, keys.KeyChecks = fake_keys()

// Which part each partner skates, as "lead" or "follow".
data Parts { busy: Str, calm: Str }

fn Parts.phrase(self, coach: TestClient, busy: Str, calm: Str) -> Int {
  if @busy == "lead" { add_duet(coach, busy, calm) } else { add_duet(coach, calm, busy) }
}

fn Parts.recast(self, program: Program, busy: Skater, calm: Skater) {
  _ = if @busy == "lead" { cast(program, busy, calm) } else { cast(program, calm, busy) }
}

// Replaces the first section with a longer one. The steps are then 5 6 7 | 3 4, and 3 | 2.
fn Parts.replace_opening(self, program: Program) {
  opening = @phrase(program.coach, "L>R:1 R>R:1 R>L:1", "r>r:3")
  expect program.splice(0, 1, [opening]).status() == 200
}

// Version 1 has two sections. The busy partner's steps are 1 2 | 3 4, and the calm one's are 1 | 2.
fn each_way_round(scene: fn(Couple, Parts)) {
  parts = each(Parts { busy: "lead", calm: "follow" }, Parts { busy: "follow", calm: "lead" })
  with_server(() => {
    ann = add_coach("ann")
    phrases = [parts.phrase(ann, "L>R:1 R>L:1", "r>r:2"), parts.phrase(ann, "L>R:3 R>L:1", "r>l:4")]
    scene(add_couple(add_program(ann, phrases)).approved(), parts)
  })
}

test "a version shows each partner their own steps" {
  each_way_round((couple, parts) => {
    (program, busy, calm) = (couple.program, parts.busy, parts.calm)
    version = couple.skater(calm).client.get("{program.path}/versions/1")
    expect column(version, "steps.{busy}", "beat") == "1.00 2.00 3.00 6.00"
    expect column(version, "steps.{calm}", "beat") == "1.00 3.00"
    expect column(version, "steps.{calm}", "move.end.direction") == "backward backward"
    expect version.json_at("steps") == program.draft().json_at("steps")
  })
}

test "each partner is told of the changes to their own steps" {
  each_way_round((couple, parts) => {
    (program, busy, calm) = (couple.learned().program, parts.busy, parts.calm)
    for part in [busy, calm] {
      expect program.draft().json_at("since_approval.{part}") == `{"relearn":[],"dropped":[]}`
    }

    parts.replace_opening(program)
    foreseen = program.draft()
    _ = program.approve()
    told = couple.skater(calm).client.get("{program.path}/changes")
    for (reply, prefix) in [(foreseen, "since_approval."), (told, "")] {
      // The busy partner's first step was replaced by its twin.
      expect column(reply, "{prefix}{busy}.relearn", "step.id") == "6 7 3 4"
      expect column(reply, "{prefix}{busy}.dropped", "id") == "2"
      expect column(reply, "{prefix}{calm}.relearn", "step.id") == "3 2"
      expect column(reply, "{prefix}{calm}.relearn", "reason") == "new moved"
      expect column(reply, "{prefix}{calm}.dropped", "id") == "1"
    }

    expect program.learn(couple.skater(calm), 2).status() == 204
    later = couple.skater(calm).client.get("{program.path}/changes")
    expect later.json_at(calm) == `{"since":2,"relearn":[],"dropped":[]}`
    expect later.json_at(busy) == told.json_at(busy)
  })
}

test "feedback is set aside by its own partner's steps" {
  each_way_round((couple, parts) => {
    Couple { coach, program, .. } = couple
    Parts { busy, calm } = parts
    expect program.comment(coach, calm, 3).text_at("code") == "no_such_step"
    ids = [(busy, 2), (calm, 2), (busy, 4), (calm, 1)].map(((part, step)) => {
      program.comment(coach, part, step).int_at("id")
    })

    parts.replace_opening(program)
    expect program.draft().json_at("set_aside_feedback") == "[{ids[0]},{ids[3]}]"
    listed = coach.get("{program.path}/feedback")
    expect column(listed, "items", "state") == "set_aside attached attached set_aside"
    expect column(listed, "items", "written_for.beats") == "1.00 4.00 1.00 2.00"
    expect listed.text_at("items.1.step.beat") == "4.00"
  })
}

test "skaters see feedback on each partner's approved steps, and on none that's newer" {
  each_way_round((couple, parts) => {
    Couple { coach, program, .. } = couple
    Parts { busy, calm } = parts
    parts.replace_opening(program)
    for (part, step) in [(busy, 4), (busy, 5), (calm, 2), (calm, 3)] {
      expect program.comment(coach, part, step).status() == 201
    }

    list = "{program.path}/feedback"
    expect column(coach.get(list), "items", "step.id") == "4 5 2 3"
    for part in [busy, calm] {
      expect column(couple.skater(part).client.get(list), "items", "step.id") == "4 2"
    }

    _ = program.approve()
    expect couple.skater(calm).client.get(list).body == coach.get(list).body
  })
}

test "an accent is meant for its own partner's step" {
  each_way_round((couple, parts) => {
    (program, busy, calm) = (couple.program, parts.busy, parts.calm)
    expect program.set_accents([(6, 4)], calm).text_at("code") == "no_such_step"
    expect program.set_accents([(6, 4)], busy).text_at("accents.0.state") == "on_its_step"

    // It's no excuse that the other partner's step 4 has an accent already.
    expect program.set_accents([(6, 4)], calm).text_at("code") == "no_such_step"
    expect column(program.set_accents([(1, 1), (3, 2)], calm), "accents", "state")
      == "on_its_step on_its_step"

    parts.replace_opening(program)
    _ = program.approve()
    told = couple.skater(busy).client.get("{program.path}/changes")
    expect column(told, "lost_accents", "state") == "step_removed step_moved"
  })
}

test "whoever takes over either part has all of it to learn, and the other skater has none" {
  each_way_round((couple, parts) => {
    Couple { coach, program, .. } = couple.learned()
    Parts { busy, calm } = parts
    changes = "{program.path}/changes"
    parts.recast(program, add_skater(coach, "charlie"), couple.skater(calm))
    expect column(coach.get(changes), "{busy}.relearn", "reason") == "new new new new"
    expect coach.get(changes).json_at(calm) == `{"since":1,"relearn":[],"dropped":[]}`

    // Knowing one part is no help with the other.
    parts.recast(program, couple.skater(calm), couple.skater(busy))
    expect column(coach.get(changes), "{busy}.relearn", "reason") == "new new new new"
    expect column(coach.get(changes), "{calm}.relearn", "reason") == "new new"
  })
}
