// What skaters are told when a program has the same move more than once.
import keys
import server/scenarios { Reply }
import ./clients { add_coach, add_phrase, add_program, fake_keys, with_server }
import ./couples { Couple, add_couple }

with scenarios
with Keys, keys.KeyChecks = fake_keys()

// The ids of two phrases, which have one step of 2 beats each.
const roll = 1
const twizzle = 2

fn couple_who_learned(phrases: [Int]) -> Couple {
  ann = add_coach("ann")
  expect add_phrase(ann, "Lh>Lh:2:roll") == roll and add_phrase(ann, "Lh>Lh:2:twizzle") == twizzle
  add_couple(add_program(ann, phrases)).approved().learned()
}

// Step 3 on beat 1 is "3@1".
fn placed(reply: Reply, step: Str) -> Text {
  "{reply.int_at("{step}.id")}@{reply.text_at("{step}.beat").trim_suffix(".00")}"
}

fn listed(reply: Reply, part: Str) -> Text {
  lessons = List.filled_by(reply.int_at("{part}.relearn.size"), at => {
    lesson = "{part}.relearn.{at}"
    reason = reply.text_at("{lesson}.reason")
    was = if reason == "new" { "" } else { " from {placed(reply, "{lesson}.was")}" }
    "{placed(reply, "{lesson}.step")} {reason}{was}"
  })

  dropped = List.filled_by(reply.int_at("{part}.dropped.size"), at => {
    "{placed(reply, "{part}.dropped.{at}")} dropped"
  })

  (lessons + dropped).join(", ")
}

// Checks each partner's `since_approval`, and then their changes once the draft is approved.
fn Couple.expect_told(self, expected: Str) {
  draft = @program.draft()
  expect @program.approve().status() == 201
  for part in ["lead", "follow"] {
    expect listed(draft, "since_approval.{part}") == expected
    expect listed(@skater(part).client.get("{@program.path}/changes"), part) == expected
  }
}

test "a step that's pushed onto the beat of its repeat has moved, and isn't dropped" {
  with_server(() => {
    couple = couple_who_learned([roll, roll])
    _ = couple.program.splice(0, 0, [twizzle])
    couple.expect_told("3@1 new, 1@3 moved from 1@1, 2@5 moved from 2@3")
  })
}

test "a repeat that's put in front of a step is new" {
  with_server(() => {
    couple = couple_who_learned([roll, twizzle])
    _ = couple.program.splice(0, 0, [roll])
    couple.expect_told("3@1 new, 1@3 moved from 1@1, 2@5 moved from 2@3")
  })
}

test "a whole program that's put in front of itself is new" {
  with_server(() => {
    couple = couple_who_learned([roll, twizzle])
    _ = couple.program.splice(0, 0, [roll, twizzle])
    couple.expect_told("3@1 new, 4@3 new, 1@5 moved from 1@1, 2@7 moved from 2@3")
  })
}

test "only the step that's removed is dropped, though a repeat moves onto another's beat" {
  phrases = each([twizzle, roll, roll], [roll, roll, twizzle])
  with_server(() => {
    couple = couple_who_learned(phrases)
    _ = couple.program.splice(0, 1, [])
    couple.expect_told("2@1 moved from 2@3, 3@3 moved from 3@5, 1@1 dropped")
  })
}

test "a step that's removed and put back on its beat isn't listed, whatever else is" {
  adds_twizzle = each(false, true)
  with_server(() => {
    couple = couple_who_learned([roll, twizzle])
    _ = couple.program.splice(0, 1, [])
    expect couple.program.splice(0, 0, [roll]).int_at("steps.lead.0.id") == 3
    if adds_twizzle { _ = couple.program.splice(2, 0, [twizzle]) }
    couple.expect_told(if adds_twizzle { "4@5 new" } else { "" })
  })
}

test "repeats that change places are only listed if the part has changed in another way" {
  adds_twizzle = each(false, true)
  with_server(() => {
    couple = couple_who_learned([roll, roll])
    expect couple.program.splice(0, 2, [roll, roll], [1, 0]).int_at("steps.lead.0.id") == 2
    if adds_twizzle { _ = couple.program.splice(2, 0, [twizzle]) }
    all = "2@1 moved from 2@3, 1@3 moved from 1@1, 3@5 new"
    couple.expect_told(if adds_twizzle { all } else { "" })
  })
}
