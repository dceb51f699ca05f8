// Where both partners have the same steps and ids, giving one of them the other's goes unseen. So
// here one partner is busy and the other calm, and each scene is played both ways round.
import keys
import server/scenarios { TestClient }
import ./clients {
  Program, Skater, add_coach, add_duet, add_program, add_skater, column, fake_keys, with_server,
}

with scenarios
with Keys, keys.KeyChecks = fake_keys()

data Role { part: Text, skater: Skater }
data Couple { coach: TestClient, program: Program, busy: Role, calm: Role }

fn Couple.phrase(self, busy: Str, calm: Str) -> Int {
  if @busy.part == "lead" { add_duet(@coach, busy, calm) } else { add_duet(@coach, calm, busy) }
}

fn Couple.cast(self, busy: Int, calm: Int) {
  (lead, follow) = if @busy.part == "lead" { (busy, calm) } else { (calm, busy) }
  expect @program.set_skaters(lead, follow).status() == 200
}

// Version 1 has two sections. The busy partner's steps are 1 2 | 3 4, and the calm one's are 1 | 2.
fn with_couple(scene: fn(Couple)) {
  (busy, calm) = each(("lead", "follow"), ("follow", "lead"))
  with_server(() => {
    coach = add_coach("ann")
    couple = Couple {
      program: add_program(coach, []),
      busy: Role { part: busy, skater: add_skater(coach, "scott") },
      calm: Role { part: calm, skater: add_skater(coach, "tess") },
      coach,
    }

    couple.cast(couple.busy.skater.id, couple.calm.skater.id)
    phrases = [couple.phrase("L>R:1 R>L:1", "r>r:2"), couple.phrase("L>R:3 R>L:1", "r>l:4")]
    _ = couple.program.splice(0, 0, phrases)
    expect couple.program.approve().status() == 201
    scene(couple)
  })
}

// Replaces the first section with a longer one. The steps are then 5 6 7 | 3 4, and 3 | 2.
fn Couple.replace_opening(self) {
  expect @program.splice(0, 1, [@phrase("L>R:1 R>R:1 R>L:1", "r>r:3")]).status() == 200
}

fn Couple.learn(self, role: Role, version: Int) {
  expect role.skater.client.put("{@program.path}/learned", "\{\"version\":{version}}").status()
    == 204
}

test "a version shows each partner their own steps" {
  with_couple(couple => {
    Couple { program, busy, calm, .. } = couple
    version = calm.skater.client.get("{program.path}/versions/1")
    expect column(version, "steps.{busy.part}", "beat") == "1.00 2.00 3.00 6.00"
    expect column(version, "steps.{calm.part}", "beat") == "1.00 3.00"
    expect column(version, "steps.{calm.part}", "move.end.direction") == "backward backward"
    expect version.json_at("steps") == program.draft().json_at("steps")
  })
}

test "each partner is told of the changes to their own steps" {
  with_couple(couple => {
    Couple { program, busy, calm, .. } = couple
    for role in [busy, calm] { couple.learn(role, 1) }
    for part in [busy.part, calm.part] {
      expect program.draft().json_at("since_approval.{part}") == `{"relearn":[],"dropped":[]}`
    }

    couple.replace_opening()
    foreseen = program.draft()
    _ = program.approve()
    told = calm.skater.client.get("{program.path}/changes")
    for (reply, prefix) in [(foreseen, "since_approval."), (told, "")] {
      // The busy partner's first step was replaced by its twin.
      expect column(reply, "{prefix}{busy.part}.relearn", "step.id") == "6 7 3 4"
      expect column(reply, "{prefix}{busy.part}.dropped", "id") == "2"
      expect column(reply, "{prefix}{calm.part}.relearn", "step.id") == "3 2"
      expect column(reply, "{prefix}{calm.part}.relearn", "reason") == "new moved"
      expect column(reply, "{prefix}{calm.part}.dropped", "id") == "1"
    }

    couple.learn(calm, 2)
    later = calm.skater.client.get("{program.path}/changes")
    expect later.json_at(calm.part) == `{"since":2,"relearn":[],"dropped":[]}`
    expect later.json_at(busy.part) == told.json_at(busy.part)
  })
}

test "feedback is set aside by its own partner's steps" {
  with_couple(couple => {
    Couple { coach, program, busy, calm } = couple
    expect program.comment(coach, calm.part, 3).text_at("code") == "no_such_step"
    ids = [(busy, 2), (calm, 2), (busy, 4), (calm, 1)].map(((role, step)) => {
      program.comment(coach, role.part, step).int_at("id")
    })

    couple.replace_opening()
    expect program.draft().json_at("set_aside_feedback") == "[{ids[0]},{ids[3]}]"
    listed = coach.get("{program.path}/feedback")
    expect column(listed, "items", "state") == "set_aside attached attached set_aside"
    expect column(listed, "items", "written_for.beats") == "1.00 4.00 1.00 2.00"
    expect listed.text_at("items.1.step.beat") == "4.00"
  })
}

test "skaters see feedback on each partner's approved steps, and on none that's newer" {
  with_couple(couple => {
    Couple { coach, program, busy, calm } = couple
    couple.replace_opening()
    for (role, step) in [(busy, 4), (busy, 5), (calm, 2), (calm, 3)] {
      expect program.comment(coach, role.part, step).status() == 201
    }

    list = "{program.path}/feedback"
    expect column(coach.get(list), "items", "step.id") == "4 5 2 3"
    for role in [busy, calm] {
      expect column(role.skater.client.get(list), "items", "step.id") == "4 2"
    }

    _ = program.approve()
    expect calm.skater.client.get(list).body == coach.get(list).body
  })
}

test "an accent is meant for its own partner's step" {
  with_couple(couple => {
    Couple { program, busy, calm, .. } = couple
    expect program.set_accents([(6, 4)], calm.part).text_at("code") == "no_such_step"
    expect program.set_accents([(6, 4)], busy.part).text_at("accents.0.state") == "on_its_step"

    // It's no excuse that the other partner's step 4 has an accent already.
    expect program.set_accents([(6, 4)], calm.part).text_at("code") == "no_such_step"
    expect column(program.set_accents([(1, 1), (3, 2)], calm.part), "accents", "state")
      == "on_its_step on_its_step"

    couple.replace_opening()
    _ = program.approve()
    told = busy.skater.client.get("{program.path}/changes")
    expect column(told, "lost_accents", "state") == "step_removed step_moved"
  })
}

test "whoever takes over either part has all of it to learn, and the other skater has none" {
  with_couple(couple => {
    Couple { coach, program, busy, calm } = couple
    for role in [busy, calm] { couple.learn(role, 1) }
    changes = "{program.path}/changes"
    couple.cast(add_skater(coach, "charlie").id, calm.skater.id)
    expect column(coach.get(changes), "{busy.part}.relearn", "reason") == "new new new new"
    expect coach.get(changes).json_at(calm.part) == `{"since":1,"relearn":[],"dropped":[]}`

    // Knowing one part is no help with the other.
    couple.cast(calm.skater.id, busy.skater.id)
    expect column(coach.get(changes), "{busy.part}.relearn", "reason") == "new new new new"
    expect column(coach.get(changes), "{calm.part}.relearn", "reason") == "new new"
  })
}
